
1380177449 10318 14 2 4143
