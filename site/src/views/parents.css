.parents { --columns: repeat(2, minmax(0, 9rem)); justify-content: space-around }
