
2899502916 28578 32 2 10963
