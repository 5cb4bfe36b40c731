contest,choice,count
,(sheets),8
Mayor,Ada Okafor,3
Mayor,Ben Ruiz,2
Mayor,Cora Lind,1
Mayor,(blank),1
Mayor,(overvote),1
Library levy,Yes,2
Library levy,No,4
Library levy,(blank),1
Library levy,(overvote),1
