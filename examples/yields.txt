4.1 4.8 4.4 4.6
5.3 4.9 4.5 4.7 5.1
4.6 4.4 NA 4.9 5.4
4.8 4.7 5.2 5.6 5.0
