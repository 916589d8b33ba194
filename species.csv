name,color,growth,likes,overgrows,form,lifespan,spores
Map lichen,#bcc24e,0.55,sun,,crust,400,abundant
Sunburst lichen,#e8922e,1.0,sun,Map lichen; Rusty tile,rosette,55,common
Rock shield,#b4c9a2,1.1,either,Map lichen; Rim lichen; Rusty tile,rosette,60,rare
Rim lichen,#dddad0,0.6,either,Rusty tile,crust,170,common
Rusty tile,#a06a4a,0.45,either,,crust,220,common
Salted shield,#9db3ba,1.0,damp,Rim lichen; Dust lichen,rosette,65,common
Dust lichen,#8fc096,0.9,damp,Map lichen; Rusty tile,powder,90,common
