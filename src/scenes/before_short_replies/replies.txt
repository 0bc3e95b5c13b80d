{"suggestion":{"entry":"1-across","row":1,"column":1,"length":3,"clue":"Clue 1-across","type":"definition","letters":"B..","finished":false,"passed":false,"revealed":[],"hints":["Gentle 1-across"],"hints_left":2,"filled_crossings":1,"opens":1}}
{"entry":"1-across","row":1,"column":1,"length":3,"clue":"Clue 1-across","type":"definition","letters":"B..","finished":false,"passed":false,"revealed":[],"hints":["Gentle 1-across","Strong 1-across"],"hints_left":1}
{"wrong_entry":{"entry":"1-across","row":1,"column":1,"length":3,"clue":"Clue 1-across","type":"definition","letters":"B..","finished":false,"passed":false,"revealed":[],"hints":["Gentle 1-across","Strong 1-across"],"hints_left":1},"blocks":1}
{"suggestion":{"entry":"1-across","row":1,"column":1,"length":3,"clue":"Clue 1-across","type":"definition","letters":"B..","finished":false,"passed":false,"revealed":[],"hints":["Gentle 1-across","Strong 1-across"],"hints_left":1,"filled_crossings":1,"opens":1}}
{"suggestion":{"entry":"1-across","row":1,"column":1,"length":3,"clue":"Clue 1-across","type":"definition","letters":"B..","finished":false,"passed":false,"revealed":[],"hints":["Gentle 1-across","Strong 1-across"],"hints_left":1,"filled_crossings":1,"opens":1}}
