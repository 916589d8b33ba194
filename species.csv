name,color,growth,likes,overgrows,form,lifespan,spores
Map lichen,#b9c93a,0.5,sun,,crust,400,abundant
Sunburst lichen,#ee8a1c,1.1,sun,Map lichen; Rim lichen,rosette,45,common
Rock shield,#b4c9a2,1.5,either,Map lichen; Rim lichen; Rusty tile; Sunburst lichen,rosette,55,rare
Rim lichen,#dddad0,0.6,either,Rusty tile,crust,170,common
Rusty tile,#b0633a,0.5,either,,crust,220,common
Salted shield,#8ba7b0,1.3,damp,Rim lichen; Rusty tile; Dust lichen,rosette,60,common
Dust lichen,#7fbf8a,0.9,damp,Map lichen; Rusty tile,powder,90,common
