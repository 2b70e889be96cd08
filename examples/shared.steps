# name   result  scratch  inputs
code     100     20       parser.o main.o
parser.o 60      200      config.h
main.o   40      900      config.h
config.h 30      10
