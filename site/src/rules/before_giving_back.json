{"seed":5,"has_hints":true,"days":[{"caught":[10,3,5,5,3],"memories":[{"rewards":[["yours",50],["ephippiata",14],["macrophylla",15],["lowii",28]]},{"rewards":[["macrophylla",17],["ephippiata",24],["rajah",20],["lowii",30],["yours",17]]},{"rewards":[["ephippiata",10],["macrophylla",11],["rajah",18],["lowii",21],["yours",47]]},{"rewards":[["lowii",34],["ephippiata",27],["macrophylla",15],["rajah",21],["yours",68]]},{"rewards":[["macrophylla",16],["ephippiata",20],["yours",20],["lowii",26],["rajah",21]]},{"rewards":[["macrophylla",15],["ephippiata",20],["rajah",23],["lowii",32],["yours",38]]},{"rewards":[["ephippiata",22],["macrophylla",15],["rajah",16],["yours",61],["lowii",22]]},{"rewards":[["ephippiata",23],["yours",19],["lowii",22],["macrophylla",17],["rajah",24]]}],"presses":[{"at":0,"held":[0,1,2,3]}]},{"caught":[15,8,5,2,4],"memories":[{"rewards":[["yours",34],["ephippiata",12],["macrophylla",17],["lowii",32],["rajah",37]]},{"rewards":[["macrophylla",9],["ephippiata",29],["rajah",44],["lowii",36],["yours",57]]},{"rewards":[["ephippiata",16],["macrophylla",10],["rajah",32],["lowii",29],["yours",61]]},{"rewards":[["lowii",33],["ephippiata",21],["macrophylla",13],["rajah",37],["yours",81]]},{"rewards":[["macrophylla",15],["ephippiata",20],["yours",11],["lowii",23],["rajah",39]]},{"rewards":[["macrophylla",8],["ephippiata",26],["rajah",39],["lowii",26],["yours",56]]},{"rewards":[["ephippiata",16],["macrophylla",19],["rajah",17],["yours",17],["lowii",36]]},{"rewards":[["ephippiata",22],["yours",16],["lowii",15],["macrophylla",20],["rajah",42]]}],"presses":[{"at":0,"held":[0,1,2,3]}]},{"caught":[14,11,10,3,3],"memories":[{"rewards":[["yours",52],["ephippiata",12],["macrophylla",12],["lowii",48],["rajah",43]]},{"rewards":[["macrophylla",9],["ephippiata",29],["rajah",46],["lowii",61],["yours",40]]},{"rewards":[["ephippiata",19],["macrophylla",15],["rajah",36],["lowii",35],["yours",13]]},{"rewards":[["lowii",48],["ephippiata",27],["macrophylla",16],["rajah",38],["yours",20]]},{"rewards":[["macrophylla",20],["ephippiata",26],["yours",29],["lowii",52],["rajah",43]]},{"rewards":[["macrophylla",16],["ephippiata",25],["rajah",33],["lowii",45],["yours",30]]},{"rewards":[["ephippiata",25],["macrophylla",12],["rajah",29],["yours",54],["lowii",51]]},{"rewards":[["ephippiata",23],["yours",71],["lowii",21],["macrophylla",22],["rajah",34]]}],"presses":[{"at":0,"held":[0,1,2,3]}]}],"purchases":[{"growth":"rich_sap","night":2}],"is_night":true}