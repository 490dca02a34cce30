{"season":{"seed":77,"herd":{"week":4,"rabbits":[{"name":"Agnes","sex":"doe","coat":"cream"},{"name":"Albert","sex":"buck","coat":"fawn"},{"name":"Mabel","sex":"doe","coat":"ginger"},{"name":"Monty","sex":"buck","coat":"cocoa"},{"name":"Winnie","sex":"doe","coat":"silver"},{"name":"Walter","sex":"buck","coat":"slate"},{"name":"Ribbon","sex":"doe","coat":"cream","birth":{"week":1,"parents":{"doe":0,"buck":1}}},{"name":"Thimble","sex":"doe","coat":"fawn","birth":{"week":1,"parents":{"doe":0,"buck":1}}},{"name":"Bobbin","sex":"buck","coat":"cream","birth":{"week":1,"parents":{"doe":0,"buck":1}}},{"name":"Button","sex":"buck","coat":"fawn","birth":{"week":1,"parents":{"doe":0,"buck":1}}},{"name":"Cherry","sex":"doe","coat":"ginger","birth":{"week":1,"parents":{"doe":2,"buck":3}}},{"name":"Peach","sex":"doe","coat":"silver","birth":{"week":1,"parents":{"doe":2,"buck":3}}},{"name":"Damson","sex":"buck","coat":"silver","birth":{"week":1,"parents":{"doe":2,"buck":3}}},{"name":"Quince","sex":"buck","coat":"ginger","birth":{"week":1,"parents":{"doe":2,"buck":3}}},{"name":"Dinghy","sex":"doe","coat":"slate","birth":{"week":1,"parents":{"doe":4,"buck":5}}},{"name":"Gondola","sex":"doe","coat":"silver","birth":{"week":1,"parents":{"doe":4,"buck":5}}},{"name":"Clipper","sex":"buck","coat":"slate","birth":{"week":1,"parents":{"doe":4,"buck":5}}},{"name":"Tug","sex":"buck","coat":"silver","birth":{"week":1,"parents":{"doe":4,"buck":5}}},{"name":"Scarlet","sex":"doe","coat":"fawn","birth":{"week":2,"parents":{"doe":14,"buck":12}}},{"name":"Amber","sex":"doe","coat":"silver","birth":{"week":2,"parents":{"doe":14,"buck":12}}},{"name":"Indigo","sex":"buck","coat":"slate","birth":{"week":2,"parents":{"doe":14,"buck":12}}},{"name":"Cobalt","sex":"buck","coat":"silver","birth":{"week":2,"parents":{"doe":14,"buck":12}}},{"name":"Brioche","sex":"doe","coat":"slate","birth":{"week":2,"parents":{"doe":4,"buck":16}}},{"name":"Muffin","sex":"doe","coat":"cocoa","birth":{"week":2,"parents":{"doe":4,"buck":16}}},{"name":"Bagel","sex":"buck","coat":"silver","birth":{"week":2,"parents":{"doe":4,"buck":16}}},{"name":"Crumpet","sex":"buck","coat":"slate","birth":{"week":2,"parents":{"doe":4,"buck":16}}},{"name":"Skye","sex":"doe","coat":"slate","birth":{"week":2,"parents":{"doe":15,"buck":5}}},{"name":"Iona","sex":"doe","coat":"silver","birth":{"week":2,"parents":{"doe":15,"buck":5}}},{"name":"Lundy","sex":"buck","coat":"fawn","birth":{"week":2,"parents":{"doe":15,"buck":5}}},{"name":"Orkney","sex":"buck","coat":"slate","birth":{"week":2,"parents":{"doe":15,"buck":5}}},{"name":"Comma","sex":"doe","coat":"ginger","birth":{"week":3,"parents":{"doe":18,"buck":12}}},{"name":"Tilde","sex":"doe","coat":"silver","birth":{"week":3,"parents":{"doe":18,"buck":12}}},{"name":"Dash","sex":"buck","coat":"silver","birth":{"week":3,"parents":{"doe":18,"buck":12}}},{"name":"Hyphen","sex":"buck","coat":"fawn","birth":{"week":3,"parents":{"doe":18,"buck":12}}},{"name":"Toffee","sex":"doe","coat":"ginger","birth":{"week":3,"parents":{"doe":19,"buck":21}}},{"name":"Truffle","sex":"doe","coat":"silver","birth":{"week":3,"parents":{"doe":19,"buck":21}}},{"name":"Fudge","sex":"buck","coat":"silver","birth":{"week":3,"parents":{"doe":19,"buck":21}}},{"name":"Humbug","sex":"buck","coat":"cream","birth":{"week":3,"parents":{"doe":19,"buck":21}}},{"name":"Coral","sex":"doe","coat":"slate","birth":{"week":3,"parents":{"doe":14,"buck":16}}},{"name":"Cowrie","sex":"doe","coat":"cocoa","birth":{"week":3,"parents":{"doe":14,"buck":16}}},{"name":"Winkle","sex":"buck","coat":"cocoa","birth":{"week":3,"parents":{"doe":14,"buck":16}}},{"name":"Limpet","sex":"buck","coat":"cream","birth":{"week":3,"parents":{"doe":14,"buck":16}}},{"name":"Jasmine","sex":"doe","coat":"ginger","birth":{"week":4,"parents":{"doe":30,"buck":12}}},{"name":"Matcha","sex":"doe","coat":"silver","birth":{"week":4,"parents":{"doe":30,"buck":12}}},{"name":"Assam","sex":"buck","coat":"cream","birth":{"week":4,"parents":{"doe":30,"buck":12}}},{"name":"Oolong","sex":"buck","coat":"silver","birth":{"week":4,"parents":{"doe":30,"buck":12}}},{"name":"Bonnet","sex":"doe","coat":"silver","birth":{"week":4,"parents":{"doe":31,"buck":33}}},{"name":"Beret","sex":"doe","coat":"fawn","birth":{"week":4,"parents":{"doe":31,"buck":33}}},{"name":"Trilby","sex":"buck","coat":"fawn","birth":{"week":4,"parents":{"doe":31,"buck":33}}},{"name":"Bowler","sex":"buck","coat":"ginger","birth":{"week":4,"parents":{"doe":31,"buck":33}}},{"name":"Radish","sex":"doe","coat":"silver","birth":{"week":4,"parents":{"doe":19,"buck":36}}},{"name":"Endive","sex":"doe","coat":"silver","birth":{"week":4,"parents":{"doe":19,"buck":36}}},{"name":"Turnip","sex":"buck","coat":"silver","birth":{"week":4,"parents":{"doe":19,"buck":36}}},{"name":"Parsnip","sex":"buck","coat":"cocoa","birth":{"week":4,"parents":{"doe":19,"buck":36}}}],"readings":[{"rabbit":6,"week":1,"mm":124,"wriggle":"fidgety"},{"rabbit":8,"week":1,"mm":153,"wriggle":"fidgety"},{"rabbit":10,"week":1,"mm":114,"wriggle":"wild"},{"rabbit":12,"week":1,"mm":209,"wriggle":"wild"},{"rabbit":14,"week":1,"mm":163,"wriggle":"fidgety"},{"rabbit":16,"week":1,"mm":157,"wriggle":"still"},{"rabbit":18,"week":2,"mm":149,"wriggle":"still"},{"rabbit":20,"week":2,"mm":109,"wriggle":"wild"},{"rabbit":22,"week":2,"mm":135,"wriggle":"still"},{"rabbit":24,"week":2,"mm":148,"wriggle":"fidgety"},{"rabbit":26,"week":2,"mm":140,"wriggle":"fidgety"},{"rabbit":28,"week":2,"mm":135,"wriggle":"fidgety"},{"rabbit":30,"week":3,"mm":161,"wriggle":"still"},{"rabbit":32,"week":3,"mm":147,"wriggle":"fidgety"},{"rabbit":34,"week":3,"mm":154,"wriggle":"still"},{"rabbit":36,"week":3,"mm":167,"wriggle":"wild"},{"rabbit":38,"week":3,"mm":152,"wriggle":"fidgety"},{"rabbit":40,"week":3,"mm":166,"wriggle":"wild"}]},"bodies":[{"genes":[0,1,1,0,0,0,1,2,0,1,0,2,2,1,0,0,2,1,2,1,0,1,1,0,1,0,2,0,1,2,1,0,0,1,0,2,0,1,2,0,0,1,0,1,1,2,0,0,1,1,0,0,1,0,0,1,0,2,1,2,1,0,1,0,1,1,2,1,0,1,1,0],"nursery_mm":0},{"genes":[2,2,1,0,1,1,2,2,1,0,1,0,1,1,0,1,1,1,1,1,0,0,1,1,1,1,1,1,1,0,0,0,1,1,1,0,0,0,1,2,2,0,1,2,2,1,1,1,2,1,2,2,2,0,2,1,0,1,1,1,1,1,1,1,2,2,1,0,1,1,1,1],"nursery_mm":2},{"genes":[1,2,0,1,1,2,1,1,1,1,0,1,0,1,0,1,2,1,0,1,2,0,2,1,0,1,1,0,0,1,1,1,1,1,0,0,0,2,1,1,1,0,1,2,1,2,1,0,2,2,1,1,1,0,2,1,2,1,0,1,2,0,1,2,1,0,0,2,2,0,0,1],"nursery_mm":2},{"genes":[1,1,1,1,0,1,2,1,1,1,2,1,2,1,0,2,1,1,2,0,1,1,1,1,1,2,2,2,0,1,0,0,0,0,1,1,2,1,1,1,1,2,1,1,1,1,2,1,1,1,0,1,2,2,1,0,0,1,1,2,2,0,1,0,1,2,2,1,1,1,1,1],"nursery_mm":1},{"genes":[0,1,1,1,1,1,2,1,1,1,1,1,0,2,1,0,0,1,2,1,0,1,1,2,2,0,2,1,1,1,0,1,2,0,1,0,0,2,0,1,0,0,2,2,2,0,0,2,1,1,1,0,2,1,1,2,2,2,1,1,1,1,0,2,0,1,1,2,0,1,0,1],"nursery_mm":0},{"genes":[0,0,1,0,1,2,0,1,1,2,1,2,1,0,2,2,1,2,1,2,2,1,1,2,1,1,0,0,1,0,1,1,1,1,0,1,0,1,0,2,1,2,1,0,1,0,1,1,0,1,1,1,2,1,2,2,1,1,1,1,0,1,0,1,1,0,2,1,2,0,1,2],"nursery_mm":6},{"genes":[1,1,2,0,0,1,1,2,0,0,1,1,2,0,0,1,1,0,2,1,0,1,1,0,1,1,1,0,2,1,0,0,1,2,0,1,0,0,1,1,1,1,1,2,1,2,0,0,1,1,1,1,1,0,1,1,0,2,1,2,1,0,0,0,2,1,2,1,1,1,0,1],"nursery_mm":1},{"genes":[1,1,1,0,1,0,1,2,0,0,1,1,1,0,0,1,2,2,2,2,0,1,2,1,0,0,1,0,1,1,1,0,0,1,1,1,0,0,2,1,1,1,1,1,2,2,0,1,1,1,1,1,1,0,1,2,0,1,1,1,1,0,2,0,2,2,2,0,0,1,1,1],"nursery_mm":1},{"genes":[1,1,1,0,1,0,2,2,0,1,0,1,2,2,0,1,1,1,1,1,0,1,0,1,0,1,1,0,0,1,0,0,1,1,1,1,0,0,2,1,1,1,0,1,1,1,0,0,1,2,1,1,1,0,1,2,0,1,1,2,1,1,0,1,1,2,2,1,0,1,0,1],"nursery_mm":1},{"genes":[1,1,2,0,1,0,2,2,0,0,1,1,2,1,0,1,1,2,1,0,0,0,1,0,2,0,1,1,2,1,1,0,0,1,1,1,0,0,1,1,1,0,1,1,2,2,1,1,2,1,1,1,1,0,1,2,0,1,1,2,0,1,1,0,2,1,2,1,1,2,1,0],"nursery_mm":1},{"genes":[0,2,0,1,1,2,1,1,1,1,1,0,1,1,0,2,1,1,1,0,1,1,1,0,0,2,1,1,0,0,1,0,1,0,0,0,1,2,0,1,0,1,2,1,0,2,2,0,1,2,0,1,1,1,2,1,1,2,0,1,2,0,1,1,1,1,1,2,1,0,0,0],"nursery_mm":-5},{"genes":[0,2,0,2,1,2,2,0,0,1,1,0,1,1,0,1,2,1,1,0,2,1,1,0,0,2,1,1,0,2,0,1,0,1,1,1,1,2,0,1,0,1,1,2,2,2,2,1,1,1,1,2,1,1,2,1,1,0,0,1,2,0,2,1,0,1,1,1,2,0,1,0],"nursery_mm":-5},{"genes":[1,1,1,0,0,1,1,2,2,0,1,1,1,1,0,1,1,0,1,1,2,0,2,1,0,1,2,1,0,1,0,1,1,1,1,1,1,1,2,2,2,1,2,2,1,2,2,0,1,1,1,2,1,1,1,1,1,0,1,1,2,0,2,1,1,1,1,1,2,0,0,1],"nursery_mm":-5},{"genes":[1,1,0,1,1,2,1,1,1,0,1,0,1,1,0,2,1,1,1,0,2,0,2,2,0,1,2,1,0,1,1,0,1,0,1,0,1,2,1,1,2,1,1,2,1,2,2,1,2,2,1,2,2,1,1,1,1,1,1,2,2,0,0,1,1,1,1,2,1,0,1,1],"nursery_mm":-5},{"genes":[0,0,1,0,1,1,1,1,2,2,0,2,1,1,1,1,0,2,1,1,1,1,1,2,2,1,1,1,1,0,0,2,2,1,1,1,0,1,0,2,0,1,2,1,2,0,1,1,1,1,1,1,2,1,2,2,1,1,1,1,1,1,0,2,1,0,2,2,1,0,0,1],"nursery_mm":8},{"genes":[0,1,2,0,1,1,1,2,1,2,1,1,1,1,1,1,1,1,2,2,1,2,1,2,1,1,1,1,2,0,1,1,2,1,1,1,0,2,0,1,1,1,2,1,1,0,0,1,0,0,0,1,2,1,1,2,1,1,0,2,0,1,0,1,1,0,1,1,1,1,0,2],"nursery_mm":8},{"genes":[0,1,2,1,0,2,1,1,1,1,1,2,1,1,2,1,0,1,1,1,1,2,1,2,2,1,1,1,0,0,1,1,1,1,1,1,0,1,0,2,1,1,2,1,2,0,0,2,1,1,2,0,2,1,1,2,2,1,1,1,1,2,0,2,1,0,2,2,1,0,0,2],"nursery_mm":8},{"genes":[0,1,1,1,1,2,1,1,0,1,0,1,1,1,1,1,1,2,1,2,1,1,0,2,1,1,1,0,1,0,1,1,2,1,1,0,0,2,0,1,1,1,2,1,1,0,0,1,0,2,2,0,2,2,1,2,1,2,2,0,1,2,0,1,0,0,1,1,1,1,1,2],"nursery_mm":8},{"genes":[1,0,1,0,0,0,2,1,2,1,1,1,1,1,1,1,1,1,1,0,1,1,2,1,1,2,2,0,0,1,0,1,1,1,1,0,0,1,1,2,1,1,2,1,1,1,1,1,2,1,1,1,2,1,2,2,1,1,1,2,2,0,1,2,2,0,1,2,1,0,0,2],"nursery_mm":-6},{"genes":[0,0,0,0,0,1,0,1,2,1,0,1,1,0,0,0,1,1,0,2,1,0,2,1,1,2,2,1,0,0,0,1,1,2,0,1,1,2,1,2,1,1,2,1,1,1,2,1,1,1,1,2,1,2,2,1,1,1,2,0,1,0,1,2,1,1,2,2,1,0,0,1],"nursery_mm":-6},{"genes":[0,0,1,0,1,1,0,1,2,1,0,2,2,1,1,0,1,1,0,2,2,0,2,2,1,1,1,0,1,1,0,2,2,2,0,0,0,2,1,2,1,0,2,1,2,1,1,1,0,2,0,2,1,1,1,1,0,0,0,1,2,1,1,2,1,0,1,2,2,0,0,2],"nursery_mm":-6},{"genes":[1,1,1,0,0,2,0,2,2,1,0,2,2,0,0,1,1,1,0,1,2,1,2,1,1,1,2,1,0,1,0,2,2,1,0,2,1,0,1,2,1,1,2,2,2,1,1,0,2,1,1,1,1,0,1,2,2,0,2,0,2,1,1,1,0,1,2,2,1,0,0,1],"nursery_mm":-6},{"genes":[0,1,1,1,0,1,1,0,1,2,1,2,0,1,2,0,0,1,1,1,0,1,1,2,2,1,2,1,0,1,1,2,1,0,1,1,0,1,0,1,0,1,2,1,2,0,0,2,1,1,1,0,2,2,1,2,2,2,1,1,1,1,0,2,0,1,1,2,0,0,0,1],"nursery_mm":-5},{"genes":[0,2,1,2,1,2,1,1,2,1,1,2,0,2,2,0,0,0,2,1,1,2,0,2,2,0,2,1,1,0,0,1,1,1,2,1,0,2,0,1,0,0,2,2,2,0,0,2,2,2,1,0,2,1,0,2,2,2,1,1,1,1,0,2,0,1,2,2,0,1,0,2],"nursery_mm":-5},{"genes":[0,2,1,2,0,1,1,1,2,1,1,2,1,1,2,0,0,1,2,0,0,2,2,2,2,1,2,1,0,1,0,1,2,0,2,0,0,1,0,1,1,1,2,2,2,0,0,2,1,1,2,0,2,0,2,2,2,2,1,0,2,2,0,2,0,1,1,2,1,1,0,1],"nursery_mm":-5},{"genes":[0,1,1,1,1,2,1,1,1,1,1,2,1,2,1,0,0,0,2,0,0,1,1,2,2,0,2,2,0,1,1,1,2,1,2,1,0,1,0,1,0,1,2,1,2,0,0,2,0,1,2,0,2,1,0,2,2,1,1,1,1,2,0,2,1,1,1,2,1,1,0,1],"nursery_mm":-5},{"genes":[0,0,1,0,2,1,1,2,1,2,2,2,0,1,2,2,1,1,2,2,2,2,2,2,1,0,1,0,1,0,1,0,1,0,0,0,0,1,0,1,0,1,1,1,2,0,1,1,0,1,0,1,2,2,1,2,0,2,1,2,0,1,0,1,0,0,2,2,2,0,1,2],"nursery_mm":-1},{"genes":[0,0,1,0,1,2,1,2,1,2,2,2,1,0,1,2,1,1,1,2,1,2,0,2,1,1,1,1,1,0,2,1,1,0,1,1,0,1,0,1,2,1,1,1,1,0,0,1,0,0,0,0,2,1,1,2,1,0,1,2,0,2,0,1,0,0,2,1,2,0,1,2],"nursery_mm":-1},{"genes":[0,1,1,0,1,2,1,1,0,2,1,1,0,0,2,1,1,2,1,2,2,2,2,2,1,0,1,0,1,0,1,2,1,1,1,2,0,1,0,1,2,2,1,0,1,0,1,2,0,0,0,1,2,1,1,2,1,0,1,2,0,1,0,2,2,0,1,1,2,0,0,2],"nursery_mm":-1},{"genes":[0,1,1,0,0,1,1,2,2,2,1,1,2,1,2,1,1,1,1,2,1,2,2,2,0,1,0,1,2,0,2,2,1,2,0,1,0,1,0,1,1,1,1,0,0,0,1,1,0,1,1,2,2,1,1,2,1,0,0,1,0,0,0,0,0,0,1,0,1,0,0,2],"nursery_mm":-1},{"genes":[2,0,2,0,0,1,2,1,2,0,1,1,1,2,0,2,1,1,1,1,2,1,2,2,0,2,2,0,0,2,0,1,2,1,1,1,1,1,2,2,2,1,2,2,2,1,1,0,2,1,2,1,1,1,1,1,1,0,1,1,2,0,2,1,2,0,1,2,2,0,0,1],"nursery_mm":-7},{"genes":[2,1,2,0,0,1,1,2,2,0,2,1,2,0,1,1,0,0,1,0,1,0,2,1,1,2,2,1,0,1,0,1,2,0,0,1,1,0,2,2,2,0,2,2,0,2,1,1,2,1,1,2,1,0,2,2,1,1,0,2,2,0,2,1,1,1,0,1,2,0,0,2],"nursery_mm":-7},{"genes":[1,0,2,0,0,0,2,2,2,0,1,2,0,1,1,1,1,1,2,1,2,1,2,2,0,1,2,0,0,2,0,2,0,2,1,1,0,1,2,2,1,1,2,2,0,2,2,1,1,1,0,1,2,1,2,1,0,1,1,2,2,0,2,2,1,0,0,1,2,0,0,1],"nursery_mm":-7},{"genes":[0,1,2,0,0,0,1,1,2,0,2,1,2,2,0,0,1,0,2,1,2,1,2,0,0,2,2,0,0,0,0,0,0,2,1,0,0,2,1,2,1,1,2,1,2,2,2,0,1,2,1,2,2,1,1,1,0,1,0,2,2,0,2,1,1,1,1,1,1,0,0,2],"nursery_mm":-7},{"genes":[1,1,0,0,0,2,0,1,2,1,0,2,2,0,0,1,0,1,0,2,2,0,2,2,1,2,2,0,0,1,0,1,1,2,0,1,1,1,1,2,0,1,2,1,1,2,2,0,1,0,2,2,1,1,2,1,2,1,2,0,2,1,0,2,0,2,2,2,0,0,0,0],"nursery_mm":7},{"genes":[1,0,1,0,0,2,0,2,2,1,0,2,1,0,0,0,1,2,0,1,1,0,2,1,2,2,2,1,0,1,0,2,2,2,0,1,1,1,0,2,0,2,2,1,1,0,1,1,2,2,1,1,0,1,2,1,1,0,2,0,2,0,2,2,0,2,2,2,2,0,0,2],"nursery_mm":7},{"genes":[1,0,0,0,0,1,0,1,2,1,0,2,2,0,0,0,2,1,0,2,2,0,2,0,2,2,2,1,0,1,0,2,2,2,0,1,1,1,1,2,1,2,2,2,1,1,1,1,1,0,1,2,2,1,2,1,1,0,2,0,1,1,0,1,0,1,2,2,1,0,0,2],"nursery_mm":7},{"genes":[0,0,0,0,0,1,0,1,2,2,0,1,1,0,0,1,0,1,0,2,1,0,2,2,1,1,2,1,0,0,0,2,2,2,0,2,1,1,0,2,0,1,2,1,1,0,2,1,2,2,1,1,0,1,1,2,2,1,2,0,1,1,1,1,1,2,2,2,2,0,0,1],"nursery_mm":7},{"genes":[0,0,2,0,1,2,0,2,2,1,0,2,1,1,2,0,0,2,1,1,1,1,1,2,2,0,0,1,1,0,1,1,2,1,1,0,0,1,0,2,1,2,2,2,2,0,1,2,0,2,1,0,2,1,2,2,2,0,1,2,1,2,0,2,2,0,2,2,1,0,0,2],"nursery_mm":-7},{"genes":[0,1,2,0,1,1,1,1,1,1,0,2,1,1,2,1,0,2,2,0,1,2,1,2,2,0,1,1,0,0,1,1,2,1,1,1,0,1,0,2,1,1,2,2,2,0,0,1,0,2,2,0,2,2,2,2,2,1,0,1,2,1,0,2,2,0,2,2,2,0,0,2],"nursery_mm":-7},{"genes":[0,1,2,0,0,2,1,1,1,2,1,2,2,0,1,0,0,2,0,2,1,2,1,2,2,1,2,1,0,0,0,2,1,0,0,1,0,1,0,2,0,0,2,1,2,0,1,2,0,1,1,1,2,1,1,2,2,2,1,1,1,2,0,2,0,0,2,2,1,0,0,2],"nursery_mm":-7},{"genes":[0,1,1,1,1,1,2,2,2,1,0,2,1,1,1,1,0,1,1,0,1,1,2,2,2,1,0,1,1,0,0,1,1,1,0,2,0,1,0,2,0,2,2,1,2,0,1,2,1,1,1,1,2,2,2,2,1,1,0,2,1,2,0,2,1,0,2,2,2,0,0,1],"nursery_mm":-7},{"genes":[2,1,1,0,0,0,1,1,2,0,0,2,1,1,0,2,1,1,1,1,2,0,2,2,0,1,2,0,0,1,0,2,1,1,1,1,0,1,2,2,2,1,2,2,2,1,2,0,1,2,1,2,2,1,1,2,2,0,1,0,2,0,2,2,1,1,2,1,2,0,0,2],"nursery_mm":-1},{"genes":[1,1,2,0,0,1,2,1,2,0,2,1,1,1,0,2,1,0,1,0,2,0,2,2,0,2,2,1,0,2,0,0,1,0,0,1,1,1,2,2,2,1,2,2,1,1,2,0,2,1,1,2,1,0,1,1,2,0,2,1,2,0,2,1,1,1,0,2,2,0,0,1],"nursery_mm":-1},{"genes":[2,0,1,0,0,2,2,2,2,0,1,2,2,1,0,2,2,1,0,1,2,1,2,1,0,2,2,0,0,2,0,1,1,1,1,2,1,1,2,2,2,0,2,2,1,1,2,0,2,1,1,1,1,0,0,1,0,0,0,1,2,0,2,0,2,0,1,1,2,0,0,2],"nursery_mm":-1},{"genes":[1,1,1,0,0,0,1,2,2,0,0,0,2,2,0,1,1,0,1,1,2,0,2,1,0,2,2,0,0,1,0,1,1,1,0,2,0,1,2,2,2,0,2,2,2,2,1,0,1,1,2,1,1,1,0,1,2,0,2,1,2,0,2,1,2,1,1,1,2,0,0,2],"nursery_mm":-1},{"genes":[1,1,2,0,0,0,1,1,2,0,2,0,2,1,1,1,0,0,2,0,1,0,2,0,0,2,2,1,0,1,0,0,1,1,0,1,0,1,1,2,2,1,2,2,1,2,2,1,1,1,2,2,1,0,2,2,1,2,0,2,2,0,2,0,0,0,1,2,2,0,0,2],"nursery_mm":12},{"genes":[1,1,2,0,0,1,2,1,2,0,2,1,2,1,0,0,0,0,1,1,2,1,2,0,0,2,2,1,0,1,0,0,1,1,0,0,1,1,2,2,2,0,2,1,1,2,1,0,1,1,0,2,2,0,2,1,0,1,0,2,2,0,2,0,2,1,1,1,2,0,0,2],"nursery_mm":12},{"genes":[1,1,2,0,0,1,1,1,2,0,2,1,2,1,0,0,0,0,2,1,2,0,2,1,0,2,2,1,0,1,0,0,1,1,0,0,0,1,2,2,2,0,2,1,1,2,2,1,1,1,1,2,2,0,2,2,0,1,0,2,2,0,2,0,2,2,0,2,2,0,0,2],"nursery_mm":12},{"genes":[1,1,2,0,0,0,1,1,2,0,2,2,2,1,0,0,0,0,2,1,1,0,2,0,0,2,2,0,0,1,0,0,1,1,1,1,1,1,1,2,2,1,2,1,1,2,1,1,1,1,0,2,2,0,2,2,0,2,0,2,2,0,2,0,0,0,0,1,1,0,0,2],"nursery_mm":12},{"genes":[1,0,0,0,0,2,0,1,2,2,0,2,1,0,0,0,2,1,0,2,2,0,2,1,1,2,2,2,0,0,0,2,1,2,0,1,2,2,1,2,1,2,2,2,1,0,1,0,2,0,2,2,1,2,2,0,1,0,2,0,1,0,1,1,0,1,2,2,2,0,0,2],"nursery_mm":-4},{"genes":[0,0,0,0,0,2,0,1,2,1,0,1,2,0,0,0,1,2,0,2,2,0,2,1,1,2,2,1,0,1,0,2,1,2,0,0,0,1,1,2,0,2,2,1,0,0,1,1,1,0,1,2,2,2,2,2,2,1,2,0,2,1,1,2,0,1,2,2,2,0,0,1],"nursery_mm":-4},{"genes":[0,0,0,0,0,1,0,1,2,1,0,2,1,0,0,0,2,1,0,2,1,0,2,1,1,2,2,1,0,0,0,1,2,2,0,2,2,1,0,2,0,2,2,1,1,0,1,2,2,0,0,2,1,2,2,2,0,0,2,0,1,1,0,2,0,0,2,2,2,0,0,2],"nursery_mm":-4},{"genes":[0,0,0,0,0,0,0,0,2,0,0,2,2,0,0,0,1,1,0,2,2,0,2,0,2,2,2,0,0,0,0,2,1,2,0,1,2,1,0,2,1,1,2,1,2,2,2,0,1,0,1,2,2,2,2,1,1,1,2,0,1,1,1,2,1,2,2,2,1,0,0,2],"nursery_mm":-4}]},"chosen":{"does":{"ids":[],"columns":[]},"bucks":{"ids":[],"columns":[]}}}