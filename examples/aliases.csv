alias,collector
E. Marlow,Edith Marlow
"Marlow, E.",Edith Marlow
Lindquist,K. Lindqvist
