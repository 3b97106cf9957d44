member,building
1003,Solgården
