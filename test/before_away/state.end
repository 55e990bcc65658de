
3723970780 26769 29 2 11398
