1 monday | farm moon sea | drought crows gloom sulk | pine chill boulders crack | serpent leak seaweed gust | hayloft
1 tuesday | sea farm moon | brambles paperwork sulk drought | chill crack boulders hunger | gust seaweed serpent sandbank | frost darkness mast
1 wednesday | moon sea farm | sulk paperwork drought gloom crows | snoring crack hunger pine chill | seaweed storm gust leak sandbank | hayloft thistles tangle
1 thursday | farm sea moon | paperwork drought sulk crows gloom | crack chill snoring pine hunger | sandbank storm gust seaweed serpent | frost darkness thistles mast tangle
1 friday | sea moon farm | gloom crows paperwork sulk brambles drought | boulders crack chill snoring hunger pine | storm gust leak seaweed sandbank serpent | hayloft frost darkness thistles mast tangle
