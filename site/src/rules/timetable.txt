1 monday | farm moon sea | drought crows gloom sulk | pine chill boulders crack | serpent leak seaweed gust | hayloft
1 tuesday | sea farm moon | brambles paperwork sulk drought | chill crack boulders hunger | gust seaweed serpent sandbank | frost darkness mast
1 wednesday | moon sea farm | sulk paperwork drought gloom crows | snoring crack hunger pine chill | seaweed storm gust leak sandbank | hayloft thistles tangle
1 thursday | farm sea moon | paperwork drought sulk crows gloom | crack chill snoring pine hunger | sandbank storm gust seaweed serpent | frost darkness thistles mast tangle
1 friday | sea moon farm | gloom crows paperwork sulk brambles drought | boulders crack chill snoring hunger pine | storm gust leak seaweed sandbank serpent | hayloft frost darkness thistles mast tangle
2 monday | farm moon sea | gloom paperwork crows sulk | boulders snoring hunger crack | sandbank serpent leak gust | darkness
2 tuesday | sea moon farm | sulk gloom brambles drought | hunger crack snoring boulders | gust sandbank seaweed storm | frost thistles tangle
2 wednesday | moon sea farm | sulk crows brambles drought paperwork | chill boulders hunger crack snoring | storm gust sandbank seaweed serpent | hayloft mast tangle
2 thursday | sea farm moon | brambles gloom paperwork drought crows | crack hunger boulders chill snoring | gust storm seaweed sandbank serpent | hayloft frost darkness thistles tangle
2 friday | farm sea moon | sulk drought gloom paperwork brambles crows | crack hunger chill boulders pine snoring | serpent sandbank leak seaweed storm gust | hayloft frost darkness thistles mast tangle
3 monday | sea moon farm | sulk gloom brambles crows | hunger snoring pine boulders | seaweed gust serpent leak | mast
3 tuesday | moon sea farm | sulk crows drought brambles | chill hunger snoring pine | gust storm sandbank leak | hayloft frost thistles
3 wednesday | moon farm sea | brambles paperwork crows drought sulk | pine chill crack hunger boulders | sandbank storm leak seaweed serpent | hayloft frost thistles
3 thursday | farm sea moon | gloom sulk crows brambles drought | crack snoring chill hunger boulders | gust leak seaweed serpent sandbank | hayloft frost darkness thistles mast
3 friday | sea farm moon | sulk brambles gloom paperwork drought crows | pine snoring crack chill hunger boulders | seaweed gust leak sandbank serpent storm | hayloft frost darkness thistles mast tangle
4 monday | moon sea farm | gloom crows brambles paperwork | crack chill pine snoring | seaweed gust serpent storm | frost
4 tuesday | farm moon sea | gloom crows sulk paperwork | hunger snoring pine crack | gust sandbank seaweed serpent | frost thistles mast
4 wednesday | moon farm sea | drought gloom brambles crows paperwork | boulders hunger snoring crack pine | sandbank leak storm gust serpent | hayloft mast tangle
4 thursday | sea moon farm | paperwork brambles drought sulk gloom | snoring chill hunger pine boulders | gust storm leak sandbank seaweed | frost darkness thistles mast tangle
4 friday | sea farm moon | sulk crows paperwork brambles gloom drought | crack snoring pine chill hunger boulders | serpent storm sandbank seaweed leak gust | hayloft frost darkness thistles mast tangle
5 monday | sea farm moon | brambles crows gloom sulk | boulders hunger crack pine | storm serpent gust leak | thistles
5 tuesday | moon sea farm | drought sulk crows brambles | chill pine hunger crack | sandbank leak serpent gust | hayloft frost mast
5 wednesday | sea moon farm | gloom brambles crows sulk drought | crack snoring hunger chill boulders | gust sandbank storm serpent leak | hayloft mast tangle
5 thursday | farm moon sea | drought sulk paperwork crows brambles | snoring hunger chill crack boulders | storm gust seaweed leak sandbank | hayloft frost thistles mast tangle
5 friday | moon farm sea | paperwork sulk brambles crows drought gloom | boulders snoring chill crack hunger pine | seaweed sandbank gust leak storm serpent | hayloft frost darkness thistles mast tangle
6 monday | sea moon farm | drought sulk gloom brambles | crack chill snoring pine | storm leak serpent seaweed | tangle
6 tuesday | sea farm moon | brambles drought crows gloom | boulders snoring pine crack | serpent seaweed storm sandbank | hayloft darkness mast
6 wednesday | farm sea moon | paperwork brambles sulk gloom drought | boulders chill snoring hunger pine | storm leak seaweed sandbank gust | hayloft frost tangle
6 thursday | moon farm sea | paperwork sulk gloom drought crows | snoring chill boulders hunger crack | storm sandbank serpent leak seaweed | hayloft darkness thistles mast tangle
6 friday | moon sea farm | paperwork brambles drought gloom crows sulk | crack chill hunger pine snoring boulders | storm leak serpent gust sandbank seaweed | hayloft frost darkness thistles mast tangle
7 monday | moon sea farm | brambles gloom paperwork sulk | boulders hunger crack snoring | serpent seaweed leak sandbank | hayloft
7 tuesday | moon farm sea | sulk drought brambles crows | boulders pine crack chill | gust sandbank serpent leak | hayloft frost tangle
7 wednesday | sea moon farm | brambles sulk paperwork drought crows | crack boulders chill snoring pine | sandbank seaweed gust storm leak | hayloft thistles tangle
7 thursday | sea farm moon | brambles drought gloom crows sulk | crack pine boulders snoring hunger | gust seaweed serpent storm sandbank | hayloft frost darkness mast tangle
7 friday | farm moon sea | sulk brambles paperwork drought crows gloom | pine snoring hunger chill boulders crack | sandbank gust storm seaweed serpent leak | hayloft frost darkness thistles mast tangle
8 monday | moon farm sea | sulk brambles crows drought | chill crack snoring pine | serpent sandbank seaweed gust | darkness
8 tuesday | sea moon farm | sulk gloom paperwork drought | snoring boulders hunger crack | serpent leak storm sandbank | darkness thistles tangle
8 wednesday | farm moon sea | drought crows paperwork brambles sulk | crack hunger pine snoring boulders | storm sandbank serpent gust seaweed | thistles mast tangle
8 thursday | farm sea moon | drought brambles gloom crows sulk | snoring crack pine boulders hunger | sandbank seaweed storm serpent leak | hayloft darkness thistles mast tangle
8 friday | moon sea farm | paperwork sulk drought crows brambles gloom | boulders crack chill hunger pine snoring | seaweed leak serpent sandbank gust storm | hayloft frost darkness thistles mast tangle
9 monday | moon farm sea | brambles sulk gloom crows | crack boulders chill pine | gust storm seaweed sandbank | mast
9 tuesday | sea moon farm | brambles gloom drought crows | boulders chill pine crack | serpent sandbank leak gust | hayloft mast tangle
9 wednesday | farm moon sea | paperwork brambles crows gloom drought | chill snoring crack pine boulders | serpent leak storm sandbank seaweed | hayloft darkness mast
9 thursday | moon sea farm | drought paperwork gloom brambles sulk | pine chill snoring hunger boulders | storm sandbank seaweed gust serpent | hayloft frost darkness thistles mast
9 friday | sea farm moon | brambles sulk drought crows paperwork gloom | hunger boulders chill snoring crack pine | storm leak sandbank seaweed gust serpent | hayloft frost darkness thistles mast tangle
10 monday | sea moon farm | sulk drought paperwork crows | snoring pine chill hunger | sandbank storm serpent seaweed | frost
10 tuesday | farm moon sea | brambles crows sulk drought | crack pine snoring boulders | gust leak storm sandbank | hayloft darkness mast
10 wednesday | moon farm sea | brambles drought sulk crows gloom | pine chill boulders hunger snoring | storm serpent sandbank leak gust | frost darkness thistles
10 thursday | farm sea moon | brambles paperwork gloom drought crows | boulders pine crack chill hunger | serpent leak sandbank seaweed gust | hayloft darkness thistles mast tangle
10 friday | moon sea farm | drought sulk paperwork gloom crows brambles | boulders pine snoring chill hunger crack | storm seaweed leak sandbank serpent gust | hayloft frost darkness thistles mast tangle
11 monday | moon farm sea | sulk crows paperwork gloom | snoring crack boulders pine | gust storm serpent leak | thistles
11 tuesday | moon sea farm | drought paperwork crows brambles | snoring hunger crack boulders | sandbank leak serpent seaweed | frost mast tangle
11 wednesday | sea farm moon | drought sulk crows gloom paperwork | snoring crack hunger chill boulders | sandbank storm serpent gust leak | hayloft thistles mast
11 thursday | farm moon sea | paperwork crows brambles sulk drought | chill pine snoring boulders hunger | seaweed storm serpent gust sandbank | frost darkness thistles mast tangle
11 friday | sea moon farm | sulk paperwork gloom crows brambles drought | hunger pine chill crack snoring boulders | serpent sandbank leak gust storm seaweed | hayloft frost darkness thistles mast tangle
12 monday | moon sea farm | drought sulk crows gloom | pine hunger snoring chill | serpent leak seaweed storm | tangle
12 tuesday | moon farm sea | gloom sulk paperwork brambles | crack snoring boulders hunger | serpent leak gust storm | thistles mast tangle
12 wednesday | sea moon farm | drought gloom sulk crows paperwork | pine crack snoring chill boulders | seaweed leak sandbank serpent storm | hayloft frost mast
12 thursday | farm sea moon | gloom crows paperwork drought brambles | chill crack snoring pine boulders | gust serpent leak sandbank seaweed | frost darkness thistles mast tangle
12 friday | sea farm moon | paperwork crows gloom drought sulk brambles | snoring boulders crack pine hunger chill | serpent sandbank leak storm seaweed gust | hayloft frost darkness thistles mast tangle
13 monday | farm sea moon | sulk brambles crows gloom | pine snoring boulders crack | seaweed sandbank gust storm | hayloft
13 tuesday | sea moon farm | gloom brambles paperwork drought | crack chill hunger pine | storm leak gust seaweed | hayloft mast tangle
13 wednesday | moon sea farm | drought paperwork brambles gloom crows | crack hunger snoring boulders chill | sandbank seaweed leak serpent storm | frost thistles tangle
13 thursday | sea farm moon | gloom paperwork crows sulk drought | chill hunger snoring pine crack | seaweed storm leak serpent sandbank | hayloft frost darkness thistles tangle
13 friday | farm moon sea | drought gloom brambles sulk paperwork crows | crack boulders pine snoring hunger chill | seaweed serpent gust sandbank storm leak | hayloft frost darkness thistles mast tangle
14 monday | farm moon sea | sulk crows brambles gloom | hunger pine crack boulders | storm leak seaweed serpent | darkness
14 tuesday | moon farm sea | drought brambles crows sulk | chill snoring crack pine | serpent storm seaweed gust | frost mast tangle
14 wednesday | sea moon farm | gloom drought crows sulk brambles | boulders pine hunger crack chill | seaweed leak gust serpent sandbank | hayloft frost thistles
14 thursday | sea farm moon | drought crows brambles gloom paperwork | boulders hunger snoring pine chill | sandbank gust storm seaweed serpent | hayloft frost darkness thistles mast
14 friday | farm sea moon | drought brambles gloom crows paperwork sulk | snoring crack hunger chill boulders pine | storm seaweed leak serpent sandbank gust | hayloft frost darkness thistles mast tangle
15 monday | farm moon sea | drought brambles paperwork sulk | chill boulders pine crack | sandbank serpent gust leak | mast
15 tuesday | moon sea farm | paperwork drought brambles sulk | hunger boulders chill crack | sandbank serpent leak storm | hayloft darkness mast
15 wednesday | moon farm sea | drought paperwork crows brambles sulk | pine chill boulders snoring crack | serpent leak gust storm seaweed | hayloft frost thistles
15 thursday | sea farm moon | brambles drought paperwork crows sulk | hunger crack pine boulders snoring | gust serpent leak sandbank storm | hayloft frost darkness thistles tangle
15 friday | sea moon farm | sulk brambles crows paperwork gloom drought | hunger boulders snoring crack pine chill | serpent gust leak storm sandbank seaweed | hayloft frost darkness thistles mast tangle
16 monday | farm moon sea | paperwork sulk crows brambles | boulders crack pine hunger | seaweed gust leak storm | frost
16 tuesday | farm sea moon | sulk crows brambles paperwork | pine chill boulders snoring | gust storm serpent seaweed | hayloft darkness mast
16 wednesday | sea farm moon | brambles gloom crows drought sulk | boulders chill hunger pine snoring | storm sandbank leak serpent gust | frost thistles mast
16 thursday | moon sea farm | paperwork drought brambles crows sulk | chill boulders hunger snoring pine | seaweed serpent storm gust leak | hayloft frost darkness thistles mast
16 friday | sea moon farm | drought sulk brambles paperwork gloom crows | chill snoring crack hunger pine boulders | gust seaweed serpent leak sandbank storm | hayloft frost darkness thistles mast tangle
17 monday | sea farm moon | gloom drought sulk paperwork | chill snoring pine hunger | seaweed leak storm gust | thistles
17 tuesday | sea moon farm | drought brambles gloom sulk | crack boulders pine hunger | sandbank gust leak serpent | hayloft darkness thistles
17 wednesday | moon sea farm | paperwork brambles gloom drought crows | chill crack pine snoring hunger | sandbank serpent gust storm leak | hayloft darkness mast
17 thursday | moon farm sea | paperwork crows drought sulk brambles | hunger pine chill snoring crack | seaweed sandbank gust storm serpent | hayloft darkness thistles mast tangle
17 friday | farm moon sea | paperwork sulk crows brambles gloom drought | chill pine crack snoring hunger boulders | gust leak sandbank serpent storm seaweed | hayloft frost darkness thistles mast tangle
18 monday | moon farm sea | brambles drought sulk gloom | snoring crack hunger pine | seaweed sandbank serpent leak | tangle
18 tuesday | farm sea moon | brambles sulk paperwork drought | hunger snoring chill boulders | serpent gust sandbank storm | frost thistles tangle
18 wednesday | sea farm moon | sulk paperwork drought crows brambles | pine crack boulders chill hunger | seaweed leak serpent sandbank storm | darkness thistles mast
18 thursday | farm moon sea | drought gloom brambles sulk paperwork | pine hunger boulders snoring crack | sandbank serpent gust seaweed leak | hayloft darkness thistles mast tangle
18 friday | sea moon farm | sulk crows brambles gloom paperwork drought | snoring pine hunger crack chill boulders | serpent storm sandbank gust leak seaweed | hayloft frost darkness thistles mast tangle
19 monday | sea farm moon | gloom sulk brambles crows | chill pine crack hunger | gust seaweed sandbank storm | hayloft
19 tuesday | moon sea farm | paperwork sulk drought crows | boulders crack snoring pine | seaweed sandbank leak storm | darkness thistles mast
19 wednesday | sea moon farm | brambles sulk crows paperwork gloom | snoring chill hunger crack pine | gust seaweed serpent sandbank leak | frost mast tangle
19 thursday | farm sea moon | drought paperwork sulk crows gloom | crack boulders hunger pine snoring | gust sandbank storm seaweed serpent | hayloft darkness thistles mast tangle
19 friday | farm moon sea | paperwork sulk crows gloom brambles drought | hunger pine snoring boulders crack chill | sandbank serpent seaweed leak storm gust | hayloft frost darkness thistles mast tangle
20 monday | moon farm sea | drought sulk gloom crows | pine boulders chill snoring | seaweed gust leak sandbank | darkness
20 tuesday | sea farm moon | sulk drought paperwork gloom | hunger chill crack pine | gust seaweed sandbank leak | hayloft frost tangle
20 wednesday | moon sea farm | paperwork drought sulk brambles gloom | hunger snoring pine boulders crack | seaweed sandbank leak serpent storm | hayloft darkness mast
20 thursday | farm moon sea | drought crows paperwork gloom sulk | snoring pine boulders crack hunger | gust storm leak serpent sandbank | hayloft frost darkness thistles tangle
20 friday | farm sea moon | sulk brambles drought gloom crows paperwork | crack pine chill snoring hunger boulders | gust seaweed serpent leak storm sandbank | hayloft frost darkness thistles mast tangle
21 monday | moon sea farm | sulk crows brambles drought | pine boulders chill hunger | gust leak seaweed storm | mast
21 tuesday | sea farm moon | drought crows paperwork brambles | chill crack hunger boulders | serpent seaweed sandbank storm | darkness mast tangle
21 wednesday | farm sea moon | drought brambles gloom paperwork crows | hunger pine snoring crack chill | storm gust leak sandbank serpent | hayloft frost tangle
21 thursday | farm moon sea | paperwork brambles sulk drought crows | crack chill snoring hunger boulders | gust storm sandbank serpent seaweed | hayloft frost darkness thistles tangle
21 friday | sea moon farm | sulk paperwork crows brambles drought gloom | boulders chill pine hunger crack snoring | serpent leak storm gust sandbank seaweed | hayloft frost darkness thistles mast tangle
22 monday | farm sea moon | gloom drought sulk brambles | pine snoring crack chill | storm serpent leak gust | frost
22 tuesday | moon farm sea | paperwork sulk gloom brambles | snoring hunger crack pine | serpent gust seaweed sandbank | frost darkness mast
22 wednesday | moon sea farm | sulk crows paperwork drought gloom | crack pine hunger chill snoring | storm serpent leak sandbank seaweed | frost darkness thistles
22 thursday | sea moon farm | brambles sulk gloom crows drought | snoring crack chill hunger boulders | sandbank seaweed serpent storm gust | hayloft frost darkness thistles mast
22 friday | sea farm moon | brambles crows drought paperwork gloom sulk | pine chill boulders crack hunger snoring | gust seaweed serpent sandbank storm leak | hayloft frost darkness thistles mast tangle
23 monday | moon farm sea | gloom brambles drought paperwork | crack hunger chill pine | serpent sandbank storm gust | thistles
23 tuesday | farm moon sea | gloom drought brambles crows | snoring hunger boulders chill | gust sandbank leak storm | hayloft darkness thistles
23 wednesday | farm sea moon | paperwork gloom crows drought sulk | hunger chill snoring boulders crack | serpent storm leak gust seaweed | hayloft thistles mast
23 thursday | moon sea farm | brambles drought gloom sulk crows | crack pine chill snoring hunger | serpent storm leak sandbank seaweed | hayloft frost darkness thistles mast
23 friday | sea moon farm | drought sulk paperwork brambles gloom crows | chill pine snoring hunger crack boulders | seaweed storm leak sandbank serpent gust | hayloft frost darkness thistles mast tangle
24 monday | sea farm moon | paperwork drought crows sulk | hunger crack pine chill | serpent storm seaweed sandbank | tangle
24 tuesday | moon sea farm | brambles drought gloom sulk | hunger chill pine crack | seaweed storm gust serpent | hayloft darkness mast
24 wednesday | farm moon sea | sulk drought gloom crows paperwork | snoring crack pine hunger boulders | seaweed leak storm sandbank gust | frost mast tangle
24 thursday | moon farm sea | gloom drought sulk brambles paperwork | boulders chill pine crack hunger | seaweed serpent sandbank leak storm | hayloft frost darkness thistles tangle
24 friday | farm sea moon | drought paperwork gloom brambles crows sulk | hunger snoring chill boulders pine crack | serpent seaweed sandbank storm leak gust | hayloft frost darkness thistles mast tangle
25 monday | farm sea moon | paperwork brambles gloom sulk | crack snoring chill pine | seaweed leak gust serpent | hayloft
25 tuesday | sea moon farm | paperwork sulk drought gloom | boulders pine crack hunger | storm sandbank gust seaweed | darkness thistles mast
25 wednesday | sea farm moon | drought gloom crows sulk brambles | hunger crack chill snoring boulders | gust storm seaweed serpent leak | hayloft thistles mast
25 thursday | farm moon sea | drought paperwork sulk brambles gloom | boulders crack chill hunger snoring | storm gust serpent seaweed leak | hayloft frost darkness thistles tangle
25 friday | moon sea farm | paperwork brambles drought crows sulk gloom | boulders pine hunger snoring chill crack | storm sandbank serpent seaweed gust leak | hayloft frost darkness thistles mast tangle
26 monday | sea farm moon | drought brambles sulk crows | chill boulders snoring crack | serpent sandbank storm leak | darkness
26 tuesday | farm sea moon | gloom drought paperwork sulk | chill crack boulders pine | sandbank gust storm serpent | hayloft frost mast
26 wednesday | sea moon farm | paperwork crows gloom sulk brambles | crack boulders snoring chill hunger | gust storm leak seaweed serpent | frost thistles mast
26 thursday | farm moon sea | paperwork sulk crows drought brambles | crack snoring boulders pine hunger | sandbank seaweed gust serpent storm | hayloft darkness thistles mast tangle
26 friday | moon sea farm | sulk gloom drought brambles crows paperwork | chill hunger pine boulders crack snoring | storm leak gust serpent sandbank seaweed | hayloft frost darkness thistles mast tangle
27 monday | sea farm moon | drought sulk paperwork crows | crack chill pine boulders | sandbank serpent seaweed storm | mast
27 tuesday | moon farm sea | brambles gloom crows drought | snoring hunger chill boulders | sandbank serpent storm seaweed | frost darkness tangle
27 wednesday | farm sea moon | paperwork sulk drought gloom crows | crack snoring hunger pine chill | seaweed storm leak sandbank serpent | hayloft thistles tangle
27 thursday | moon sea farm | paperwork crows drought brambles sulk | pine snoring hunger chill crack | sandbank serpent storm seaweed gust | frost darkness thistles mast tangle
27 friday | farm moon sea | brambles crows drought sulk gloom paperwork | chill snoring pine hunger crack boulders | gust sandbank leak storm seaweed serpent | hayloft frost darkness thistles mast tangle
28 monday | sea farm moon | sulk gloom crows brambles | crack hunger snoring pine | seaweed storm sandbank serpent | frost
28 tuesday | sea moon farm | gloom brambles crows drought | pine snoring boulders chill | seaweed sandbank serpent storm | darkness mast tangle
28 wednesday | moon sea farm | paperwork gloom drought crows brambles | pine chill boulders snoring hunger | gust serpent leak seaweed storm | hayloft frost tangle
28 thursday | farm sea moon | paperwork brambles gloom sulk drought | chill snoring hunger boulders crack | serpent sandbank seaweed gust leak | hayloft frost thistles mast tangle
28 friday | farm moon sea | drought brambles paperwork crows sulk gloom | snoring hunger crack boulders pine chill | storm seaweed sandbank gust serpent leak | hayloft frost darkness thistles mast tangle
29 monday | moon sea farm | sulk brambles drought crows | chill snoring boulders pine | gust storm leak sandbank | thistles
29 tuesday | sea moon farm | drought sulk brambles gloom | snoring pine hunger crack | sandbank seaweed storm gust | hayloft frost darkness
29 wednesday | moon farm sea | brambles sulk gloom drought crows | hunger chill snoring pine crack | storm leak seaweed gust sandbank | hayloft darkness mast
29 thursday | farm moon sea | brambles sulk paperwork crows drought | pine snoring boulders hunger crack | serpent sandbank seaweed leak storm | hayloft darkness thistles mast tangle
29 friday | farm sea moon | brambles sulk gloom paperwork crows drought | pine boulders chill crack hunger snoring | serpent sandbank leak storm gust seaweed | hayloft frost darkness thistles mast tangle
30 monday | sea farm moon | gloom drought crows sulk | hunger boulders chill snoring | serpent storm sandbank gust | tangle
30 tuesday | sea moon farm | paperwork gloom sulk drought | chill crack pine snoring | gust leak seaweed serpent | hayloft darkness thistles
30 wednesday | moon sea farm | drought brambles paperwork sulk gloom | chill snoring boulders hunger crack | gust serpent storm seaweed sandbank | hayloft darkness mast
30 thursday | farm moon sea | paperwork gloom sulk brambles drought | chill boulders pine crack snoring | serpent storm seaweed sandbank leak | hayloft frost darkness thistles mast
30 friday | moon farm sea | brambles drought sulk gloom crows paperwork | snoring crack chill pine boulders hunger | sandbank gust seaweed leak storm serpent | hayloft frost darkness thistles mast tangle
31 monday | sea moon farm | paperwork gloom crows sulk | pine chill snoring crack | serpent seaweed gust leak | hayloft
31 tuesday | sea farm moon | paperwork sulk crows drought | pine hunger chill crack | seaweed sandbank serpent gust | frost darkness thistles
31 wednesday | farm moon sea | drought sulk crows gloom brambles | boulders hunger crack snoring chill | gust leak sandbank storm serpent | hayloft thistles tangle
31 thursday | farm sea moon | sulk drought brambles gloom crows | chill snoring pine boulders crack | storm seaweed leak sandbank serpent | hayloft darkness thistles mast tangle
31 friday | moon farm sea | brambles gloom crows sulk paperwork drought | boulders hunger pine snoring crack chill | sandbank storm serpent leak gust seaweed | hayloft frost darkness thistles mast tangle
32 monday | sea moon farm | drought paperwork brambles sulk | snoring crack pine boulders | serpent sandbank gust seaweed | darkness
32 tuesday | moon sea farm | sulk paperwork gloom crows | chill hunger snoring boulders | sandbank storm seaweed serpent | frost darkness tangle
32 wednesday | farm moon sea | paperwork drought gloom brambles sulk | boulders pine hunger chill crack | seaweed gust leak serpent storm | darkness thistles tangle
32 thursday | sea farm moon | brambles gloom sulk drought crows | hunger crack boulders pine chill | serpent storm seaweed sandbank gust | hayloft frost darkness thistles tangle
32 friday | moon farm sea | gloom sulk drought crows paperwork brambles | crack hunger snoring pine boulders chill | serpent sandbank storm gust leak seaweed | hayloft frost darkness thistles mast tangle
33 monday | farm moon sea | drought brambles gloom crows | pine boulders crack snoring | seaweed sandbank leak gust | mast
33 tuesday | sea moon farm | brambles drought sulk crows | snoring chill crack boulders | sandbank serpent storm leak | hayloft frost thistles
33 wednesday | sea farm moon | brambles sulk paperwork drought gloom | chill snoring boulders pine crack | sandbank seaweed leak gust serpent | frost thistles tangle
33 thursday | moon sea farm | gloom sulk paperwork drought brambles | chill snoring crack hunger pine | sandbank serpent leak gust storm | hayloft frost thistles mast tangle
33 friday | moon farm sea | drought brambles sulk paperwork gloom crows | chill crack boulders hunger pine snoring | seaweed serpent sandbank gust storm leak | hayloft frost darkness thistles mast tangle
34 monday | sea moon farm | brambles paperwork crows sulk | crack pine snoring chill | serpent gust leak seaweed | frost
34 tuesday | sea farm moon | drought paperwork sulk gloom | boulders crack pine chill | sandbank seaweed gust storm | frost darkness mast
34 wednesday | moon farm sea | paperwork drought brambles gloom crows | hunger snoring boulders chill crack | sandbank storm gust leak seaweed | darkness mast tangle
34 thursday | farm sea moon | brambles paperwork sulk drought gloom | crack hunger boulders pine chill | storm serpent gust sandbank leak | hayloft frost darkness thistles mast
34 friday | moon sea farm | gloom sulk brambles drought paperwork crows | crack chill boulders hunger snoring pine | serpent sandbank gust leak storm seaweed | hayloft frost darkness thistles mast tangle
35 monday | sea moon farm | brambles paperwork sulk gloom | hunger snoring crack boulders | seaweed storm serpent gust | thistles
35 tuesday | sea farm moon | brambles sulk crows drought | hunger pine chill boulders | serpent gust seaweed leak | hayloft frost tangle
35 wednesday | farm sea moon | brambles crows gloom paperwork sulk | boulders chill crack snoring hunger | storm leak serpent sandbank gust | hayloft darkness thistles
35 thursday | moon sea farm | sulk crows brambles paperwork drought | boulders crack snoring pine hunger | sandbank gust leak seaweed serpent | hayloft frost darkness thistles tangle
35 friday | farm moon sea | drought brambles paperwork crows gloom sulk | hunger snoring boulders crack pine chill | seaweed sandbank storm serpent gust leak | hayloft frost darkness thistles mast tangle
36 monday | moon sea farm | brambles gloom sulk crows | boulders chill hunger snoring | sandbank seaweed leak serpent | tangle
36 tuesday | sea farm moon | gloom brambles paperwork sulk | pine crack hunger chill | storm sandbank serpent seaweed | hayloft darkness mast
36 wednesday | moon farm sea | drought gloom paperwork crows brambles | hunger pine snoring boulders chill | gust storm sandbank seaweed serpent | hayloft frost tangle
36 thursday | sea moon farm | sulk paperwork brambles gloom drought | snoring hunger crack pine chill | sandbank gust leak storm serpent | frost darkness thistles mast tangle
36 friday | farm moon sea | drought crows gloom sulk paperwork brambles | crack boulders hunger snoring pine chill | sandbank serpent gust leak seaweed storm | hayloft frost darkness thistles mast tangle
37 monday | farm sea moon | paperwork drought gloom sulk | crack boulders hunger snoring | storm sandbank leak seaweed | hayloft
37 tuesday | sea farm moon | gloom sulk brambles paperwork | boulders crack chill pine | storm leak seaweed sandbank | thistles mast tangle
37 wednesday | moon farm sea | paperwork drought sulk gloom brambles | crack boulders snoring chill pine | sandbank leak serpent gust storm | hayloft thistles tangle
37 thursday | farm moon sea | brambles gloom drought paperwork sulk | pine hunger snoring boulders chill | storm gust sandbank leak serpent | hayloft frost thistles mast tangle
37 friday | sea moon farm | drought crows sulk brambles gloom paperwork | chill pine snoring boulders hunger crack | seaweed gust leak serpent storm sandbank | hayloft frost darkness thistles mast tangle
38 monday | farm sea moon | sulk drought paperwork brambles | chill pine crack snoring | serpent leak storm seaweed | darkness
38 tuesday | sea farm moon | gloom crows brambles drought | boulders snoring pine chill | serpent sandbank storm seaweed | hayloft frost mast
38 wednesday | sea moon farm | gloom crows brambles drought paperwork | hunger crack snoring pine chill | storm seaweed sandbank serpent gust | frost darkness tangle
38 thursday | farm moon sea | brambles gloom drought crows paperwork | pine hunger crack boulders chill | gust sandbank leak seaweed serpent | hayloft frost darkness thistles mast
38 friday | moon sea farm | drought brambles paperwork gloom sulk crows | crack chill boulders hunger pine snoring | sandbank leak serpent gust seaweed storm | hayloft frost darkness thistles mast tangle
39 monday | moon sea farm | drought crows gloom paperwork | pine boulders crack chill | serpent sandbank seaweed leak | mast
39 tuesday | moon farm sea | brambles sulk gloom drought | chill pine boulders crack | serpent storm leak seaweed | hayloft thistles tangle
39 wednesday | sea farm moon | gloom brambles drought paperwork crows | hunger crack boulders snoring pine | gust leak seaweed storm sandbank | frost darkness thistles
39 thursday | sea moon farm | sulk paperwork brambles drought gloom | boulders chill crack hunger pine | gust leak seaweed sandbank serpent | hayloft frost thistles mast tangle
39 friday | farm moon sea | paperwork gloom drought brambles crows sulk | crack pine snoring hunger chill boulders | gust serpent seaweed sandbank leak storm | hayloft frost darkness thistles mast tangle
40 monday | farm sea moon | gloom paperwork brambles crows | pine crack chill snoring | storm gust seaweed serpent | frost
40 tuesday | sea farm moon | drought gloom paperwork brambles | pine hunger boulders chill | gust sandbank storm serpent | hayloft frost darkness
40 wednesday | sea moon farm | drought brambles crows gloom sulk | boulders pine chill crack hunger | sandbank serpent seaweed gust leak | darkness thistles mast
40 thursday | farm moon sea | sulk brambles drought gloom crows | hunger pine chill boulders crack | serpent gust storm seaweed leak | hayloft darkness thistles mast tangle
40 friday | moon farm sea | paperwork gloom drought sulk brambles crows | chill boulders crack pine hunger snoring | serpent gust sandbank leak storm seaweed | hayloft frost darkness thistles mast tangle
