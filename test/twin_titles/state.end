
2243321157 15230 11 3 9418
