
824353755 23839 43 2 4800
