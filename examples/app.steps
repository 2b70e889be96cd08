# name   result  scratch  inputs
app      300     100      assets code
assets   400     50
code     100     20       parser.o main.o
parser.o 60      200
main.o   40      900
