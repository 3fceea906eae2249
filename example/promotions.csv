product,week
PANTALLA-43,2026-11-16
