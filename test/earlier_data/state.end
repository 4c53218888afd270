
2323246746 12675 29 2 4799
