eel-party-game={"trick":"dam","pulses":3}
eel-party-own-6a3bb0b6-8104-4b93-a81b-70cc762ab8d1={"name":"Ann","order":1,"start":{"joints":[{"x":683,"y":300},{"x":667.7043103081136,"y":295.3051222753388},{"x":652.3296576460303,"y":290.8756690900916},{"x":636.8148432448677,"y":286.9653578368181},{"x":621.1304072512237,"y":283.8033224857688},{"x":605.285652238644,"y":281.57987053186184},{"x":589.3268703600171,"y":280.4321419270042},{"x":573.3268703600171,"y":280.4321419270042},{"x":557.3680884813901,"y":281.57987053186184},{"x":541.5233334688105,"y":283.8033224857688},{"x":525.8388974751665,"y":286.9653578368181},{"x":510.3240830740039,"y":290.8756690900916},{"x":494.9494304119207,"y":295.3051222753388},{"x":479.65374072003425,"y":300},{"x":464.3580510281478,"y":304.6948777246612},{"x":448.9833983660646,"y":309.1243309099084},{"x":433.468583964902,"y":313.0346421631819},{"x":417.78414797125805,"y":316.1966775142312},{"x":401.9393929586784,"y":318.42012946813816},{"x":385.98061108005146,"y":319.5678580729958},{"x":369.98061108005146,"y":319.5678580729958},{"x":354.0218292014245,"y":318.42012946813816},{"x":338.17707418884487,"y":316.1966775142312},{"x":322.4926381952009,"y":313.0346421631819},{"x":306.97782379403833,"y":309.1243309099084},{"x":291.6031711319551,"y":304.6948777246612},{"x":276.30748144006867,"y":300}],"toys":[{"kind":"bulb","number":0,"center":{"x":480,"y":160},"angle":1.5707963267948966,"tether":"swivels","wish":"bright"}],"is_eel_tied":true}}
eel-party-sound={"is_muted":true}
eel-party-tank-dam={"joints":[{"x":688,"y":126},{"x":672,"y":126},{"x":656,"y":126},{"x":640,"y":126},{"x":624,"y":126},{"x":608,"y":126},{"x":592,"y":126},{"x":576,"y":126},{"x":560,"y":126},{"x":544,"y":126},{"x":528,"y":126},{"x":512,"y":126},{"x":496,"y":126},{"x":480,"y":126},{"x":464,"y":126},{"x":448,"y":126},{"x":432,"y":126},{"x":416,"y":126},{"x":400,"y":126},{"x":384,"y":126},{"x":368,"y":126},{"x":352,"y":126},{"x":336,"y":126},{"x":320,"y":126},{"x":304,"y":126},{"x":288,"y":126},{"x":272,"y":126}],"toys":[{"kind":"bulb","number":0,"center":{"x":480,"y":52},"angle":0,"tether":"tied","wish":"dark"},{"kind":"bulb","number":1,"center":{"x":480,"y":270},"angle":0,"tether":"tied","wish":"bright"},{"kind":"marble","number":0,"center":{"x":320,"y":450},"angle":0,"tether":"loose"},{"kind":"marble","number":1,"center":{"x":400,"y":470},"angle":0,"tether":"loose"},{"kind":"marble","number":2,"center":{"x":480,"y":450},"angle":0,"tether":"loose"},{"kind":"marble","number":3,"center":{"x":560,"y":470},"angle":0,"tether":"loose"},{"kind":"marble","number":4,"center":{"x":569.9999782116089,"y":27},"angle":0,"tether":"loose"}],"is_eel_tied":true}
eel-party-tank-own-6a3bb0b6-8104-4b93-a81b-70cc762ab8d1={"joints":[{"x":683,"y":300},{"x":667.7043103081136,"y":295.3051222753388},{"x":652.3296576460303,"y":290.8756690900916},{"x":636.8148432448677,"y":286.9653578368181},{"x":621.1304072512237,"y":283.8033224857688},{"x":605.285652238644,"y":281.57987053186184},{"x":589.3268703600171,"y":280.4321419270042},{"x":573.3268703600171,"y":280.4321419270042},{"x":557.3680884813901,"y":281.57987053186184},{"x":541.5233334688105,"y":283.8033224857688},{"x":525.8388974751665,"y":286.9653578368181},{"x":510.3240830740039,"y":290.8756690900916},{"x":494.9494304119207,"y":295.3051222753388},{"x":479.65374072003425,"y":300},{"x":464.3580510281478,"y":304.6948777246612},{"x":448.9833983660646,"y":309.1243309099084},{"x":433.468583964902,"y":313.0346421631819},{"x":417.78414797125805,"y":316.1966775142312},{"x":401.9393929586784,"y":318.42012946813816},{"x":385.98061108005146,"y":319.5678580729958},{"x":369.98061108005146,"y":319.5678580729958},{"x":354.0218292014245,"y":318.42012946813816},{"x":338.17707418884487,"y":316.1966775142312},{"x":322.4926381952009,"y":313.0346421631819},{"x":306.97782379403833,"y":309.1243309099084},{"x":291.6031711319551,"y":304.6948777246612},{"x":276.30748144006867,"y":300}],"toys":[{"kind":"bulb","number":0,"center":{"x":480,"y":160},"angle":1.5707963267948966,"tether":"swivels","wish":"bright"}],"is_eel_tied":true}
eel-party-tank-party={"joints":[{"x":660,"y":290},{"x":646.8245474345588,"y":280.92214509392176},{"x":633.2933294735102,"y":272.38363582762724},{"x":619.134772973002,"y":264.9314362985005},{"x":604.2325894833558,"y":259.1069253970671},{"x":588.6675803077463,"y":255.40145790116398},{"x":572.7136790221439,"y":254.18777187535167},{"x":556.7807458295189,"y":255.65120615107065},{"x":541.3148663112195,"y":259.75078792552586},{"x":526.685281283326,"y":266.2296182143694},{"x":513.093442086042,"y":274.67129501670985},{"x":500.5292916737473,"y":284.5779657196874},{"x":488.7798683496595,"y":295.43849294222053},{"x":477.47850646297377,"y":306.76453459436743},{"x":466.177144576288,"y":318.09057624651433},{"x":454.42772125220023,"y":328.95110346904744},{"x":441.8635708399055,"y":338.857774172025},{"x":428.27173164262143,"y":347.29945097436547},{"x":413.642146614728,"y":353.778281263209},{"x":398.17626709642855,"y":357.8778630376642},{"x":382.24333390380355,"y":359.3412973133832},{"x":366.2894326182011,"y":358.1276112875709},{"x":350.72442344259167,"y":354.4221437916678},{"x":335.8222399529455,"y":348.59763289023437},{"x":321.6636834524373,"y":341.1454333611076},{"x":308.1324654913887,"y":332.6069240948131},{"x":294.9570129259475,"y":323.52906918873487}],"toys":[{"kind":"bulb","number":0,"center":{"x":480.00005072202055,"y":190.00515682040123},"angle":0.20001554050173365,"tether":"loose"},{"kind":"bulb","number":1,"center":{"x":760.0021025472043,"y":369.9985599321741},"angle":0.7999407780745105,"tether":"loose"},{"kind":"bulb","number":2,"center":{"x":200.00150597938713,"y":249.99849404530946},"angle":0.6000667681295577,"tether":"loose"},{"kind":"bulb","number":3,"center":{"x":419.9983839733391,"y":440.0042370692532},"angle":-0.19995920593784566,"tether":"loose"},{"kind":"bulb","number":4,"center":{"x":330.00356990874616,"y":150.0023382206653},"angle":-0.5999819094386862,"tether":"loose"},{"kind":"bulb","number":5,"center":{"x":649.9957281480443,"y":130.00161716568735},"angle":0.8999841631305436,"tether":"loose"},{"kind":"bulb","number":6,"center":{"x":229.99586982880572,"y":439.9997933492149},"angle":-0.9999508717654297,"tether":"loose"},{"kind":"bulb","number":7,"center":{"x":849.8918118337879,"y":179.9962016509352},"angle":0.502601195376724,"tether":"loose"},{"kind":"spoon","number":0,"center":{"x":620,"y":460},"angle":2.7,"tether":"loose"},{"kind":"marble","number":0,"center":{"x":110,"y":370},"angle":0,"tether":"loose"},{"kind":"marble","number":1,"center":{"x":560,"y":85},"angle":0,"tether":"loose"}],"is_eel_tied":false}
eel-party-tank-twist={"joints":[{"x":683,"y":300},{"x":667.7043103081136,"y":295.3051222753388},{"x":652.3296576460303,"y":290.8756690900916},{"x":636.8148432448677,"y":286.9653578368181},{"x":621.1304072512237,"y":283.8033224857688},{"x":605.285652238644,"y":281.57987053186184},{"x":589.3268703600171,"y":280.4321419270042},{"x":573.3268703600171,"y":280.4321419270042},{"x":557.3680884813901,"y":281.57987053186184},{"x":541.5233334688105,"y":283.8033224857688},{"x":525.8388974751665,"y":286.9653578368181},{"x":510.3240830740039,"y":290.8756690900916},{"x":494.9494304119207,"y":295.3051222753388},{"x":479.65374072003425,"y":300},{"x":464.3580510281478,"y":304.6948777246612},{"x":448.9833983660646,"y":309.1243309099084},{"x":433.468583964902,"y":313.0346421631819},{"x":417.78414797125805,"y":316.1966775142312},{"x":401.9393929586784,"y":318.42012946813816},{"x":385.98061108005146,"y":319.5678580729958},{"x":369.98061108005146,"y":319.5678580729958},{"x":354.0218292014245,"y":318.42012946813816},{"x":338.17707418884487,"y":316.1966775142312},{"x":322.4926381952009,"y":313.0346421631819},{"x":306.97782379403833,"y":309.1243309099084},{"x":291.6031711319551,"y":304.6948777246612},{"x":276.30748144006867,"y":300}],"toys":[{"kind":"bulb","number":0,"center":{"x":480,"y":160},"angle":1.5707963267948966,"tether":"swivels","wish":"bright"},{"kind":"bulb","number":1,"center":{"x":290,"y":420},"angle":2.6179938779914944,"tether":"swivels","wish":"bright"},{"kind":"bulb","number":2,"center":{"x":680,"y":420},"angle":0.3490658503988659,"tether":"swivels","wish":"bright"}],"is_eel_tied":true}
eel-party-tank-workshop={"joints":[{"x":683,"y":300},{"x":667.7043103081136,"y":295.3051222753388},{"x":652.3296576460303,"y":290.8756690900916},{"x":636.8148432448677,"y":286.9653578368181},{"x":621.1304072512237,"y":283.8033224857688},{"x":605.285652238644,"y":281.57987053186184},{"x":589.3268703600171,"y":280.4321419270042},{"x":573.3268703600171,"y":280.4321419270042},{"x":557.3680884813901,"y":281.57987053186184},{"x":541.5233334688105,"y":283.8033224857688},{"x":525.8388974751665,"y":286.9653578368181},{"x":510.3240830740039,"y":290.8756690900916},{"x":494.9494304119207,"y":295.3051222753388},{"x":479.65374072003425,"y":300},{"x":464.3580510281478,"y":304.6948777246612},{"x":448.9833983660646,"y":309.1243309099084},{"x":433.468583964902,"y":313.0346421631819},{"x":417.78414797125805,"y":316.1966775142312},{"x":401.9393929586784,"y":318.42012946813816},{"x":385.98061108005146,"y":319.5678580729958},{"x":369.98061108005146,"y":319.5678580729958},{"x":354.0218292014245,"y":318.42012946813816},{"x":338.17707418884487,"y":316.1966775142312},{"x":322.4926381952009,"y":313.0346421631819},{"x":306.97782379403833,"y":309.1243309099084},{"x":291.6031711319551,"y":304.6948777246612},{"x":276.30748144006867,"y":300}],"toys":[{"kind":"bulb","number":0,"center":{"x":480,"y":160},"angle":1.5707963267948966,"tether":"swivels","wish":"bright"}],"is_eel_tied":true}
eel-party-tricks={"done":["own-6a3bb0b6-8104-4b93-a81b-70cc762ab8d1"]}
