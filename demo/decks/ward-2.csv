sheet,ballot,Mayor,Library levy
1,ward-2,Cora Lind,No
2,ward-2,Cora Lind,No
3,ward-2,Cora Lind,Yes
4,ward-2,Ben Ruiz,No
5,ward-2,Ben Ruiz,Yes
6,ward-2,Ada Okafor,No
7,ward-2,Ada Okafor;Cora Lind,Yes;No
8,ward-2,,
