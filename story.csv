year,event,side,lichens,until,caption
120,fire,south,,,A grass fire
170,smog,,Rock shield; Salted shield,230,The mill burns coal
200,shade,west,,280,An oak grows up
260,scrape,north,,,A plow
