
2202644798 13060 19 2 5907
