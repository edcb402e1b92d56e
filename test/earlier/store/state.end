
2096811640 14635 29 2 8429
