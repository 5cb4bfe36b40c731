contest,vote_for,candidate
Mayor,1,Ben Ruiz
Mayor,1,Cora Lind
Mayor,1,Ada Okafor
Library levy,1,Yes
Library levy,1,No
