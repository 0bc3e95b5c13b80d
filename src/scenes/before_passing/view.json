{"title":"Sample","solved":false,"grid":["CAT",".#.",".E."],"entries":[{"entry":"1-across","row":1,"column":1,"length":3,"clue":"Clue 1-across","type":"definition","letters":"CAT","finished":true,"revealed":[],"hints":[],"hints_left":3},{"entry":"1-down","row":1,"column":1,"length":3,"clue":"Clue 1-down","type":"definition","letters":"C..","finished":false,"revealed":[],"hints":["Gentle 1-down"],"hints_left":2},{"entry":"2-down","row":1,"column":3,"length":3,"clue":"Clue 2-down","type":"definition","letters":"T..","finished":false,"revealed":[],"hints":[],"hints_left":3},{"entry":"3-across","row":3,"column":1,"length":3,"clue":"Clue 3-across","type":"definition","letters":".E.","finished":false,"revealed":[2],"hints":[],"hints_left":3}]}