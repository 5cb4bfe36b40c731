sheet,ballot,Mayor,Council,Library levy
1,ward-1,Ada Okafor,Dev Shah;Eli Novak,Yes
2,ward-1,Ada Okafor,Dev Shah;Fay Chen,Yes
3,ward-1,Ada Okafor,Dev Shah;Eli Novak,No
4,ward-1,Ben Ruiz,Dev Shah,Yes
5,ward-1,Ben Ruiz,Eli Novak;Fay Chen,No
6,ward-1,Cora Lind,Dev Shah,Yes
7,ward-1,Ada Okafor;Ben Ruiz,Dev Shah;Eli Novak;Fay Chen,Yes;No
8,ward-1,,,
