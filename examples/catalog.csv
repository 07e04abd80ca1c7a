id,collector,date,latitude,longitude,field_number,locality
C101,Edith Marlow,1893-05-01,-3.12,-60.02,101,Manaus
C102,E. Marlow,1893-05-02,-3.12,-60.02,102,Manaus
C103,E. Marlow,1893-05-03,-3.28,60.19,103,Iranduba
C104,"Marlow, E.",4.v.1893,-3.3,-60.62,104,Manacapuru
C105,Edith Marlow,1893-06-05,-3.3,-60.62,105,Manacapuru
C106,Edith Marlow,1893-05-09,-3.84,-62.06,106,Codajás
C107,Edith Marlow,1893-05,-4.09,-63.14,107,Coari
C108,Edith Marlow,1893-05-20,-3.35,-64.71,108,Tefé
C109,Edith Marlow,1893-25-05,-3.35,-64.71,109,Tefé
C110,Edith Marlow,1893-05-28,-3.35,-64.71,110,Tefé
C201,K. Lindqvist,1911-08-14,59.86,17.64,,Uppsala
C202,Lindquist,1911-08-14,-1.29,36.82,,Nairobi
C301,unknown,1902,48.21,16.37,,Wien
