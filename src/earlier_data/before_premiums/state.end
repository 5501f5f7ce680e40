
3729311661 14642 16 2 5398
