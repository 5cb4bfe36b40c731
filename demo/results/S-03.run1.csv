contest,choice,count
,(sheets),8
Mayor,Ada Okafor,3
Mayor,Ben Ruiz,2
Mayor,Cora Lind,1
Mayor,(blank),1
Mayor,(overvote),1
Council,Dev Shah,5
Council,Eli Novak,3
Council,Fay Chen,2
Council,(blank),1
Council,(overvote),1
Library levy,Yes,4
Library levy,No,2
Library levy,(blank),1
Library levy,(overvote),1
