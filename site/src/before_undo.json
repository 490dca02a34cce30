{"season":{"seed":77,"has_fairs":true,"herd":{"week":2,"rabbits":[{"name":"Agnes","sex":"doe","coat":"cream","is_offered":false},{"name":"Albert","sex":"buck","coat":"fawn","is_offered":false},{"name":"Mabel","sex":"doe","coat":"ginger","is_offered":false},{"name":"Monty","sex":"buck","coat":"cocoa","is_offered":false},{"name":"Winnie","sex":"doe","coat":"silver","is_offered":false},{"name":"Walter","sex":"buck","coat":"slate","is_offered":false},{"name":"Ribbon","sex":"doe","coat":"cream","birth":{"week":1,"parents":{"doe":0,"buck":1}},"is_offered":false},{"name":"Thimble","sex":"doe","coat":"fawn","birth":{"week":1,"parents":{"doe":0,"buck":1}},"is_offered":false},{"name":"Bobbin","sex":"buck","coat":"cream","birth":{"week":1,"parents":{"doe":0,"buck":1}},"is_offered":false},{"name":"Button","sex":"buck","coat":"fawn","birth":{"week":1,"parents":{"doe":0,"buck":1}},"is_offered":false},{"name":"Cherry","sex":"doe","coat":"ginger","birth":{"week":1,"parents":{"doe":2,"buck":3}},"is_offered":false},{"name":"Peach","sex":"doe","coat":"silver","birth":{"week":1,"parents":{"doe":2,"buck":3}},"is_offered":false},{"name":"Damson","sex":"buck","coat":"silver","birth":{"week":1,"parents":{"doe":2,"buck":3}},"is_offered":false},{"name":"Quince","sex":"buck","coat":"ginger","birth":{"week":1,"parents":{"doe":2,"buck":3}},"is_offered":false},{"name":"Dinghy","sex":"doe","coat":"slate","birth":{"week":1,"parents":{"doe":4,"buck":5}},"is_offered":false},{"name":"Gondola","sex":"doe","coat":"silver","birth":{"week":1,"parents":{"doe":4,"buck":5}},"is_offered":false},{"name":"Clipper","sex":"buck","coat":"slate","birth":{"week":1,"parents":{"doe":4,"buck":5}},"is_offered":false},{"name":"Tug","sex":"buck","coat":"silver","birth":{"week":1,"parents":{"doe":4,"buck":5}},"is_offered":false},{"name":"Scarlet","sex":"doe","coat":"fawn","birth":{"week":2,"parents":{"doe":14,"buck":12}},"is_offered":false},{"name":"Amber","sex":"doe","coat":"silver","birth":{"week":2,"parents":{"doe":14,"buck":12}},"is_offered":false},{"name":"Indigo","sex":"buck","coat":"slate","birth":{"week":2,"parents":{"doe":14,"buck":12}},"is_offered":false},{"name":"Cobalt","sex":"buck","coat":"silver","birth":{"week":2,"parents":{"doe":14,"buck":12}},"is_offered":false},{"name":"Brioche","sex":"doe","coat":"slate","birth":{"week":2,"parents":{"doe":4,"buck":16}},"is_offered":false},{"name":"Muffin","sex":"doe","coat":"cocoa","birth":{"week":2,"parents":{"doe":4,"buck":16}},"is_offered":false},{"name":"Bagel","sex":"buck","coat":"silver","birth":{"week":2,"parents":{"doe":4,"buck":16}},"is_offered":false},{"name":"Crumpet","sex":"buck","coat":"slate","birth":{"week":2,"parents":{"doe":4,"buck":16}},"is_offered":false},{"name":"Skye","sex":"doe","coat":"slate","birth":{"week":2,"parents":{"doe":15,"buck":5}},"is_offered":false},{"name":"Iona","sex":"doe","coat":"silver","birth":{"week":2,"parents":{"doe":15,"buck":5}},"is_offered":false},{"name":"Lundy","sex":"buck","coat":"fawn","birth":{"week":2,"parents":{"doe":15,"buck":5}},"is_offered":false},{"name":"Orkney","sex":"buck","coat":"slate","birth":{"week":2,"parents":{"doe":15,"buck":5}},"is_offered":false}],"readings":[{"rabbit":6,"week":1,"mm":124,"wriggle":"fidgety","is_sellers":false},{"rabbit":8,"week":1,"mm":153,"wriggle":"fidgety","is_sellers":false},{"rabbit":10,"week":1,"mm":114,"wriggle":"wild","is_sellers":false},{"rabbit":12,"week":1,"mm":209,"wriggle":"wild","is_sellers":false},{"rabbit":14,"week":1,"mm":163,"wriggle":"fidgety","is_sellers":false},{"rabbit":16,"week":1,"mm":157,"wriggle":"still","is_sellers":false}]},"bodies":[{"genes":[0,1,1,0,0,0,1,2,0,1,0,2,2,1,0,0,2,1,2,1,0,1,1,0,1,0,2,0,1,2,1,0,0,1,0,2,0,1,2,0,0,1,0,1,1,2,0,0,1,1,0,0,1,0,0,1,0,2,1,2,1,0,1,0,1,1,2,1,0,1,1,0],"nursery_mm":0},{"genes":[2,2,1,0,1,1,2,2,1,0,1,0,1,1,0,1,1,1,1,1,0,0,1,1,1,1,1,1,1,0,0,0,1,1,1,0,0,0,1,2,2,0,1,2,2,1,1,1,2,1,2,2,2,0,2,1,0,1,1,1,1,1,1,1,2,2,1,0,1,1,1,1],"nursery_mm":2},{"genes":[1,2,0,1,1,2,1,1,1,1,0,1,0,1,0,1,2,1,0,1,2,0,2,1,0,1,1,0,0,1,1,1,1,1,0,0,0,2,1,1,1,0,1,2,1,2,1,0,2,2,1,1,1,0,2,1,2,1,0,1,2,0,1,2,1,0,0,2,2,0,0,1],"nursery_mm":2},{"genes":[1,1,1,1,0,1,2,1,1,1,2,1,2,1,0,2,1,1,2,0,1,1,1,1,1,2,2,2,0,1,0,0,0,0,1,1,2,1,1,1,1,2,1,1,1,1,2,1,1,1,0,1,2,2,1,0,0,1,1,2,2,0,1,0,1,2,2,1,1,1,1,1],"nursery_mm":1},{"genes":[0,1,1,1,1,1,2,1,1,1,1,1,0,2,1,0,0,1,2,1,0,1,1,2,2,0,2,1,1,1,0,1,2,0,1,0,0,2,0,1,0,0,2,2,2,0,0,2,1,1,1,0,2,1,1,2,2,2,1,1,1,1,0,2,0,1,1,2,0,1,0,1],"nursery_mm":0},{"genes":[0,0,1,0,1,2,0,1,1,2,1,2,1,0,2,2,1,2,1,2,2,1,1,2,1,1,0,0,1,0,1,1,1,1,0,1,0,1,0,2,1,2,1,0,1,0,1,1,0,1,1,1,2,1,2,2,1,1,1,1,0,1,0,1,1,0,2,1,2,0,1,2],"nursery_mm":6},{"genes":[1,1,2,0,0,1,1,2,0,0,1,1,2,0,0,1,1,0,2,1,0,1,1,0,1,1,1,0,2,1,0,0,1,2,0,1,0,0,1,1,1,1,1,2,1,2,0,0,1,1,1,1,1,0,1,1,0,2,1,2,1,0,0,0,2,1,2,1,1,1,0,1],"nursery_mm":1},{"genes":[1,1,1,0,1,0,1,2,0,0,1,1,1,0,0,1,2,2,2,2,0,1,2,1,0,0,1,0,1,1,1,0,0,1,1,1,0,0,2,1,1,1,1,1,2,2,0,1,1,1,1,1,1,0,1,2,0,1,1,1,1,0,2,0,2,2,2,0,0,1,1,1],"nursery_mm":1},{"genes":[1,1,1,0,1,0,2,2,0,1,0,1,2,2,0,1,1,1,1,1,0,1,0,1,0,1,1,0,0,1,0,0,1,1,1,1,0,0,2,1,1,1,0,1,1,1,0,0,1,2,1,1,1,0,1,2,0,1,1,2,1,1,0,1,1,2,2,1,0,1,0,1],"nursery_mm":1},{"genes":[1,1,2,0,1,0,2,2,0,0,1,1,2,1,0,1,1,2,1,0,0,0,1,0,2,0,1,1,2,1,1,0,0,1,1,1,0,0,1,1,1,0,1,1,2,2,1,1,2,1,1,1,1,0,1,2,0,1,1,2,0,1,1,0,2,1,2,1,1,2,1,0],"nursery_mm":1},{"genes":[0,2,0,1,1,2,1,1,1,1,1,0,1,1,0,2,1,1,1,0,1,1,1,0,0,2,1,1,0,0,1,0,1,0,0,0,1,2,0,1,0,1,2,1,0,2,2,0,1,2,0,1,1,1,2,1,1,2,0,1,2,0,1,1,1,1,1,2,1,0,0,0],"nursery_mm":-5},{"genes":[0,2,0,2,1,2,2,0,0,1,1,0,1,1,0,1,2,1,1,0,2,1,1,0,0,2,1,1,0,2,0,1,0,1,1,1,1,2,0,1,0,1,1,2,2,2,2,1,1,1,1,2,1,1,2,1,1,0,0,1,2,0,2,1,0,1,1,1,2,0,1,0],"nursery_mm":-5},{"genes":[1,1,1,0,0,1,1,2,2,0,1,1,1,1,0,1,1,0,1,1,2,0,2,1,0,1,2,1,0,1,0,1,1,1,1,1,1,1,2,2,2,1,2,2,1,2,2,0,1,1,1,2,1,1,1,1,1,0,1,1,2,0,2,1,1,1,1,1,2,0,0,1],"nursery_mm":-5},{"genes":[1,1,0,1,1,2,1,1,1,0,1,0,1,1,0,2,1,1,1,0,2,0,2,2,0,1,2,1,0,1,1,0,1,0,1,0,1,2,1,1,2,1,1,2,1,2,2,1,2,2,1,2,2,1,1,1,1,1,1,2,2,0,0,1,1,1,1,2,1,0,1,1],"nursery_mm":-5},{"genes":[0,0,1,0,1,1,1,1,2,2,0,2,1,1,1,1,0,2,1,1,1,1,1,2,2,1,1,1,1,0,0,2,2,1,1,1,0,1,0,2,0,1,2,1,2,0,1,1,1,1,1,1,2,1,2,2,1,1,1,1,1,1,0,2,1,0,2,2,1,0,0,1],"nursery_mm":8},{"genes":[0,1,2,0,1,1,1,2,1,2,1,1,1,1,1,1,1,1,2,2,1,2,1,2,1,1,1,1,2,0,1,1,2,1,1,1,0,2,0,1,1,1,2,1,1,0,0,1,0,0,0,1,2,1,1,2,1,1,0,2,0,1,0,1,1,0,1,1,1,1,0,2],"nursery_mm":8},{"genes":[0,1,2,1,0,2,1,1,1,1,1,2,1,1,2,1,0,1,1,1,1,2,1,2,2,1,1,1,0,0,1,1,1,1,1,1,0,1,0,2,1,1,2,1,2,0,0,2,1,1,2,0,2,1,1,2,2,1,1,1,1,2,0,2,1,0,2,2,1,0,0,2],"nursery_mm":8},{"genes":[0,1,1,1,1,2,1,1,0,1,0,1,1,1,1,1,1,2,1,2,1,1,0,2,1,1,1,0,1,0,1,1,2,1,1,0,0,2,0,1,1,1,2,1,1,0,0,1,0,2,2,0,2,2,1,2,1,2,2,0,1,2,0,1,0,0,1,1,1,1,1,2],"nursery_mm":8},{"genes":[1,0,1,0,0,0,2,1,2,1,1,1,1,1,1,1,1,1,1,0,1,1,2,1,1,2,2,0,0,1,0,1,1,1,1,0,0,1,1,2,1,1,2,1,1,1,1,1,2,1,1,1,2,1,2,2,1,1,1,2,2,0,1,2,2,0,1,2,1,0,0,2],"nursery_mm":-6},{"genes":[0,0,0,0,0,1,0,1,2,1,0,1,1,0,0,0,1,1,0,2,1,0,2,1,1,2,2,1,0,0,0,1,1,2,0,1,1,2,1,2,1,1,2,1,1,1,2,1,1,1,1,2,1,2,2,1,1,1,2,0,1,0,1,2,1,1,2,2,1,0,0,1],"nursery_mm":-6},{"genes":[0,0,1,0,1,1,0,1,2,1,0,2,2,1,1,0,1,1,0,2,2,0,2,2,1,1,1,0,1,1,0,2,2,2,0,0,0,2,1,2,1,0,2,1,2,1,1,1,0,2,0,2,1,1,1,1,0,0,0,1,2,1,1,2,1,0,1,2,2,0,0,2],"nursery_mm":-6},{"genes":[1,1,1,0,0,2,0,2,2,1,0,2,2,0,0,1,1,1,0,1,2,1,2,1,1,1,2,1,0,1,0,2,2,1,0,2,1,0,1,2,1,1,2,2,2,1,1,0,2,1,1,1,1,0,1,2,2,0,2,0,2,1,1,1,0,1,2,2,1,0,0,1],"nursery_mm":-6},{"genes":[0,1,1,1,0,1,1,0,1,2,1,2,0,1,2,0,0,1,1,1,0,1,1,2,2,1,2,1,0,1,1,2,1,0,1,1,0,1,0,1,0,1,2,1,2,0,0,2,1,1,1,0,2,2,1,2,2,2,1,1,1,1,0,2,0,1,1,2,0,0,0,1],"nursery_mm":-5},{"genes":[0,2,1,2,1,2,1,1,2,1,1,2,0,2,2,0,0,0,2,1,1,2,0,2,2,0,2,1,1,0,0,1,1,1,2,1,0,2,0,1,0,0,2,2,2,0,0,2,2,2,1,0,2,1,0,2,2,2,1,1,1,1,0,2,0,1,2,2,0,1,0,2],"nursery_mm":-5},{"genes":[0,2,1,2,0,1,1,1,2,1,1,2,1,1,2,0,0,1,2,0,0,2,2,2,2,1,2,1,0,1,0,1,2,0,2,0,0,1,0,1,1,1,2,2,2,0,0,2,1,1,2,0,2,0,2,2,2,2,1,0,2,2,0,2,0,1,1,2,1,1,0,1],"nursery_mm":-5},{"genes":[0,1,1,1,1,2,1,1,1,1,1,2,1,2,1,0,0,0,2,0,0,1,1,2,2,0,2,2,0,1,1,1,2,1,2,1,0,1,0,1,0,1,2,1,2,0,0,2,0,1,2,0,2,1,0,2,2,1,1,1,1,2,0,2,1,1,1,2,1,1,0,1],"nursery_mm":-5},{"genes":[0,0,1,0,2,1,1,2,1,2,2,2,0,1,2,2,1,1,2,2,2,2,2,2,1,0,1,0,1,0,1,0,1,0,0,0,0,1,0,1,0,1,1,1,2,0,1,1,0,1,0,1,2,2,1,2,0,2,1,2,0,1,0,1,0,0,2,2,2,0,1,2],"nursery_mm":-1},{"genes":[0,0,1,0,1,2,1,2,1,2,2,2,1,0,1,2,1,1,1,2,1,2,0,2,1,1,1,1,1,0,2,1,1,0,1,1,0,1,0,1,2,1,1,1,1,0,0,1,0,0,0,0,2,1,1,2,1,0,1,2,0,2,0,1,0,0,2,1,2,0,1,2],"nursery_mm":-1},{"genes":[0,1,1,0,1,2,1,1,0,2,1,1,0,0,2,1,1,2,1,2,2,2,2,2,1,0,1,0,1,0,1,2,1,1,1,2,0,1,0,1,2,2,1,0,1,0,1,2,0,0,0,1,2,1,1,2,1,0,1,2,0,1,0,2,2,0,1,1,2,0,0,2],"nursery_mm":-1},{"genes":[0,1,1,0,0,1,1,2,2,2,1,1,2,1,2,1,1,1,1,2,1,2,2,2,0,1,0,1,2,0,2,2,1,2,0,1,0,1,0,1,1,1,1,0,0,0,1,1,0,1,1,2,2,1,1,2,1,0,0,1,0,0,0,0,0,0,1,0,1,0,0,2],"nursery_mm":-1}]},"chosen":{"does":{"ids":[],"columns":[]},"bucks":{"ids":[],"columns":[]}}}