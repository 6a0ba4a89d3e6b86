module elevator

go 1.22
