
3258000737 13844 22 2 5154
