contest,choice,count
,(sheets),13
Mayor,Ada Okafor,4
Mayor,Ben Ruiz,4
Mayor,Cora Lind,1
Mayor,(blank),2
Mayor,(overvote),2
Council,Dev Shah,5
Council,Eli Novak,3
Council,Fay Chen,2
Council,(blank),1
Council,(overvote),1
Library levy,Yes,5
Library levy,No,4
Library levy,(blank),2
Library levy,(overvote),2
