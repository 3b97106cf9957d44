building
Engen
Havnen
Solgården
