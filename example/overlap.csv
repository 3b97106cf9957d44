building,position,member,name,joined
Havnen,2,1003,Cai Østergaard,2014-09-02
Havnen,3,1002,Bo Sørensen,2021-06-14
