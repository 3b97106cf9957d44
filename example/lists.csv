building,position,member,name,joined
Engen,1,1004,Dea Friis,2016-08-15
Engen,2,1001,Anne Holm,2012-03-01
Engen,3,1002,Bo Sørensen,2013-05-20
Havnen,1,1002,Bo Sørensen,2013-05-20
Havnen,2,1003,Cai Østergaard,2014-09-02
Solgården,1,1003,Cai Østergaard,2014-09-02
Solgården,2,1001,Anne Holm,2018-01-10
Solgården,3,1005,Eli Dahl,2019-11-04
