
1189666021 18763 32 2 5319
