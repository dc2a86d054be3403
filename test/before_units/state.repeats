¿C¯šc÷®pQØ®ðGK™š›4	¯’ã-îzJ!\Mðº