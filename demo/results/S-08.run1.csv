contest,choice,count
,(sheets),9
Mayor,Ada Okafor,1
Mayor,Ben Ruiz,2
Mayor,Cora Lind,4
Mayor,(blank),1
Mayor,(overvote),1
Library levy,Yes,2
Library levy,No,5
Library levy,(blank),1
Library levy,(overvote),1
