
2692493183 2171 5 2 1734
