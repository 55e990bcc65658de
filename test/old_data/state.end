
822426760 22713 27 2 10857
