contest,vote_for,candidate
Mayor,1,Ada Okafor
Mayor,1,Ben Ruiz
Mayor,1,Cora Lind
Council,2,Dev Shah
Council,2,Eli Novak
Council,2,Fay Chen
Library levy,1,Yes
Library levy,1,No
