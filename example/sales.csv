warehouse,product,week,units,days_in_stock
GDL,ACEITE-1L,2026-09-28,402,7
GDL,ACEITE-1L,2026-10-05,419,7
GDL,ACEITE-1L,2026-10-12,382,7
GDL,ACEITE-1L,2026-10-19,414,7
GDL,ACEITE-1L,2026-10-26,437,7
GDL,ACEITE-1L,2026-11-02,416,7
GDL,ACEITE-1L,2026-11-09,462,7
GDL,ACEITE-1L,2026-11-16,365,7
GDL,ACEITE-1L,2026-11-23,403,7
GDL,ACEITE-1L,2026-11-30,160,3
GDL,ACEITE-1L,2026-12-07,0,0
GDL,ACEITE-1L,2026-12-14,0,0
GDL,ACEITE-1L,2026-12-21,0,0
GDL,ACEITE-1L,2026-12-28,0,0
GDL,CAFE-200G,2026-09-28,109,7
GDL,CAFE-200G,2026-10-05,108,7
GDL,CAFE-200G,2026-10-12,117,7
GDL,CAFE-200G,2026-10-19,123,7
GDL,CAFE-200G,2026-10-26,126,7
GDL,CAFE-200G,2026-11-02,128,7
GDL,CAFE-200G,2026-11-09,154,7
GDL,CAFE-200G,2026-11-16,133,7
GDL,CAFE-200G,2026-11-23,96,7
GDL,CAFE-200G,2026-11-30,123,7
GDL,CAFE-200G,2026-12-07,111,7
GDL,CAFE-180G,2026-12-14,112,7
GDL,CAFE-180G,2026-12-21,140,7
GDL,CAFE-180G,2026-12-28,117,7
GDL,PANTALLA-43,2026-09-28,2,7
GDL,PANTALLA-43,2026-10-05,3,7
GDL,PANTALLA-43,2026-10-12,2,7
GDL,PANTALLA-43,2026-10-19,4,7
GDL,PANTALLA-43,2026-10-26,3,7
GDL,PANTALLA-43,2026-11-02,2,7
GDL,PANTALLA-43,2026-11-09,3,7
GDL,PANTALLA-43,2026-11-16,38,7
GDL,PANTALLA-43,2026-11-23,2,7
GDL,PANTALLA-43,2026-11-30,3,7
GDL,PANTALLA-43,2026-12-07,4,7
GDL,PANTALLA-43,2026-12-14,2,7
GDL,PANTALLA-43,2026-12-21,3,7
GDL,PANTALLA-43,2026-12-28,3,7
GDL,TALADRO,2026-09-28,0,7
GDL,TALADRO,2026-10-05,0,7
GDL,TALADRO,2026-10-12,9,7
GDL,TALADRO,2026-10-19,0,7
GDL,TALADRO,2026-10-26,0,7
GDL,TALADRO,2026-11-02,0,7
GDL,TALADRO,2026-11-09,1,7
GDL,TALADRO,2026-11-16,0,7
GDL,TALADRO,2026-11-23,0,7
GDL,TALADRO,2026-11-30,7,7
GDL,TALADRO,2026-12-07,0,7
GDL,TALADRO,2026-12-14,0,7
GDL,TALADRO,2026-12-21,0,7
GDL,TALADRO,2026-12-28,2,7
GDL,SALSA-MACHA,2026-12-14,20,7
GDL,SALSA-MACHA,2026-12-21,32,7
GDL,SALSA-MACHA,2026-12-28,29,7
GDL,DVD-R,2026-06-22,2,7
GDL,DVD-R,2026-06-29,0,7
GDL,DVD-R,2026-07-06,0,7
GDL,DVD-R,2026-07-13,0,7
GDL,DVD-R,2026-07-20,0,7
GDL,DVD-R,2026-07-27,0,7
GDL,DVD-R,2026-08-03,0,7
GDL,DVD-R,2026-08-10,0,7
GDL,DVD-R,2026-08-17,0,7
GDL,DVD-R,2026-08-24,0,7
GDL,DVD-R,2026-08-31,0,7
GDL,DVD-R,2026-09-07,0,7
GDL,DVD-R,2026-09-14,0,7
GDL,DVD-R,2026-09-21,0,7
GDL,DVD-R,2026-09-28,0,7
GDL,DVD-R,2026-10-05,0,7
GDL,DVD-R,2026-10-12,0,7
GDL,DVD-R,2026-10-19,0,7
GDL,DVD-R,2026-10-26,0,7
GDL,DVD-R,2026-11-02,0,7
GDL,DVD-R,2026-11-09,0,7
GDL,DVD-R,2026-11-16,0,7
GDL,DVD-R,2026-11-23,0,7
GDL,DVD-R,2026-11-30,0,7
GDL,DVD-R,2026-12-07,0,7
GDL,DVD-R,2026-12-14,0,7
GDL,DVD-R,2026-12-21,0,7
GDL,DVD-R,2026-12-28,0,7
GDL,SIDRA,2025-01-06,0,7
GDL,SIDRA,2025-01-13,0,7
GDL,SIDRA,2025-01-20,0,7
GDL,SIDRA,2025-01-27,0,7
GDL,SIDRA,2025-02-03,0,7
GDL,SIDRA,2025-02-10,0,7
GDL,SIDRA,2025-02-17,0,7
GDL,SIDRA,2025-02-24,0,7
GDL,SIDRA,2025-03-03,0,7
GDL,SIDRA,2025-03-10,0,7
GDL,SIDRA,2025-03-17,0,7
GDL,SIDRA,2025-03-24,0,7
GDL,SIDRA,2025-03-31,0,7
GDL,SIDRA,2025-04-07,0,7
GDL,SIDRA,2025-04-14,0,7
GDL,SIDRA,2025-04-21,0,7
GDL,SIDRA,2025-04-28,0,7
GDL,SIDRA,2025-05-05,0,7
GDL,SIDRA,2025-05-12,0,7
GDL,SIDRA,2025-05-19,0,7
GDL,SIDRA,2025-05-26,0,7
GDL,SIDRA,2025-06-02,0,7
GDL,SIDRA,2025-06-09,0,7
GDL,SIDRA,2025-06-16,0,7
GDL,SIDRA,2025-06-23,0,7
GDL,SIDRA,2025-06-30,0,7
GDL,SIDRA,2025-07-07,0,7
GDL,SIDRA,2025-07-14,0,7
GDL,SIDRA,2025-07-21,0,7
GDL,SIDRA,2025-07-28,0,7
GDL,SIDRA,2025-08-04,0,7
GDL,SIDRA,2025-08-11,0,7
GDL,SIDRA,2025-08-18,0,7
GDL,SIDRA,2025-08-25,0,7
GDL,SIDRA,2025-09-01,0,7
GDL,SIDRA,2025-09-08,0,7
GDL,SIDRA,2025-09-15,0,7
GDL,SIDRA,2025-09-22,0,7
GDL,SIDRA,2025-09-29,0,7
GDL,SIDRA,2025-10-06,0,7
GDL,SIDRA,2025-10-13,0,7
GDL,SIDRA,2025-10-20,0,7
GDL,SIDRA,2025-10-27,0,7
GDL,SIDRA,2025-11-03,0,7
GDL,SIDRA,2025-11-10,10,7
GDL,SIDRA,2025-11-17,30,7
GDL,SIDRA,2025-11-24,60,7
GDL,SIDRA,2025-12-01,140,7
GDL,SIDRA,2025-12-08,260,7
GDL,SIDRA,2025-12-15,380,7
GDL,SIDRA,2025-12-22,300,7
GDL,SIDRA,2025-12-29,40,7
GDL,SIDRA,2026-01-05,0,7
GDL,SIDRA,2026-01-12,0,7
GDL,SIDRA,2026-01-19,0,7
GDL,SIDRA,2026-01-26,0,7
GDL,SIDRA,2026-02-02,0,7
GDL,SIDRA,2026-02-09,0,7
GDL,SIDRA,2026-02-16,0,7
GDL,SIDRA,2026-02-23,0,7
GDL,SIDRA,2026-03-02,0,7
GDL,SIDRA,2026-03-09,0,7
GDL,SIDRA,2026-03-16,0,7
GDL,SIDRA,2026-03-23,0,7
GDL,SIDRA,2026-03-30,0,7
GDL,SIDRA,2026-04-06,0,7
GDL,SIDRA,2026-04-13,0,7
GDL,SIDRA,2026-04-20,0,7
GDL,SIDRA,2026-04-27,0,7
GDL,SIDRA,2026-05-04,0,7
GDL,SIDRA,2026-05-11,0,7
GDL,SIDRA,2026-05-18,0,7
GDL,SIDRA,2026-05-25,0,7
GDL,SIDRA,2026-06-01,0,7
GDL,SIDRA,2026-06-08,0,7
GDL,SIDRA,2026-06-15,0,7
GDL,SIDRA,2026-06-22,0,7
GDL,SIDRA,2026-06-29,0,7
GDL,SIDRA,2026-07-06,0,7
GDL,SIDRA,2026-07-13,0,7
GDL,SIDRA,2026-07-20,0,7
GDL,SIDRA,2026-07-27,0,7
GDL,SIDRA,2026-08-03,0,7
GDL,SIDRA,2026-08-10,0,7
GDL,SIDRA,2026-08-17,0,7
GDL,SIDRA,2026-08-24,0,7
GDL,SIDRA,2026-08-31,0,7
GDL,SIDRA,2026-09-07,0,7
GDL,SIDRA,2026-09-14,0,7
GDL,SIDRA,2026-09-21,0,7
GDL,SIDRA,2026-09-28,0,7
GDL,SIDRA,2026-10-05,0,7
GDL,SIDRA,2026-10-12,0,7
GDL,SIDRA,2026-10-19,0,7
GDL,SIDRA,2026-10-26,0,7
GDL,SIDRA,2026-11-02,0,7
GDL,SIDRA,2026-11-09,11,7
GDL,SIDRA,2026-11-16,33,7
GDL,SIDRA,2026-11-23,66,7
GDL,SIDRA,2026-11-30,154,7
GDL,SIDRA,2026-12-07,286,7
GDL,SIDRA,2026-12-14,418,7
GDL,SIDRA,2026-12-21,330,7
GDL,SIDRA,2026-12-28,44,7
MTY,ACEITE-1L,2026-09-28,25,7
MTY,ACEITE-1L,2026-10-05,39,7
MTY,ACEITE-1L,2026-10-12,56,7
MTY,ACEITE-1L,2026-10-19,89,7
MTY,ACEITE-1L,2026-10-26,67,7
MTY,ACEITE-1L,2026-11-02,94,7
MTY,ACEITE-1L,2026-11-09,191,7
MTY,ACEITE-1L,2026-11-16,46,7
MTY,ACEITE-1L,2026-11-23,46,7
MTY,ACEITE-1L,2026-11-30,76,7
MTY,ACEITE-1L,2026-12-07,150,7
MTY,ACEITE-1L,2026-12-14,51,7
MTY,ACEITE-1L,2026-12-21,169,7
MTY,ACEITE-1L,2026-12-28,18,7
MTY,TALADRO,2026-09-28,39,7
MTY,TALADRO,2026-10-05,45,7
MTY,TALADRO,2026-10-12,40,7
MTY,TALADRO,2026-10-19,41,7
MTY,TALADRO,2026-10-26,48,7
MTY,TALADRO,2026-11-02,49,7
MTY,TALADRO,2026-11-09,46,7
MTY,TALADRO,2026-11-16,43,7
MTY,TALADRO,2026-11-23,53,7
MTY,TALADRO,2026-11-30,47,7
MTY,TALADRO,2026-12-07,44,7
MTY,TALADRO,2026-12-14,52,7
MTY,TALADRO,2026-12-21,40,7
MTY,TALADRO,2026-12-28,46,7
