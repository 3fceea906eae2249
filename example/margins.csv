product,margin
ACEITE-1L,7.50
CAFE-180G,21.00
DVD-R,4.00
PANTALLA-43,410.00
SALSA-MACHA,14.25
SIDRA,28.00
TALADRO,190.00
