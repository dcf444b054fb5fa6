monday-ladder-lighthouse-cloud-sheep-cloud-star-honeypot-whale-honeypot-goose-honeypot-goose-cloud-kettle-owl
tuesday-cat-kettle-goose-owl-octopus-cat-cloud-lighthouse-honeypot-star-whale-ladder-kettle-honeypot-cloud
wednesday-star-goose-whale-owl-honeypot-lighthouse-cloud-sheep-octopus-cat-ladder-cloud-goose-whale-kettle
thursday-owl-honeypot-octopus-cloud-sheep-kettle-cat-goose-cloud-sheep-ladder-cat-honeypot-octopus-lighthouse
friday-ladder-lighthouse-owl-honeypot-kettle-cloud-sheep-octopus-cat-goose-cat-honeypot-lighthouse-cloud-star
2-monday-ladder-lighthouse-cloud-goose-octopus-ladder-honeypot-kettle-honeypot-sheep-whale-goose-lighthouse-ladder-sheep
2-tuesday-honeypot-whale-owl-goose-lighthouse-goose-ladder-kettle-cloud-sheep-cloud-star-lighthouse-star-sheep
2-wednesday-cloud-sheep-whale-star-whale-lighthouse-whale-honeypot-octopus-owl-goose-star-honeypot-ladder-cloud
2-thursday-star-lighthouse-honeypot-owl-honeypot-owl-cloud-whale-cloud-honeypot-kettle-star-cat-cloud-honeypot
2-friday-owl-honeypot-lighthouse-honeypot-ladder-kettle-cloud-sheep-cloud-cat-goose-cat-sheep-cloud-owl
3-monday-honeypot-lighthouse-star-goose-whale-goose-ladder-star-ladder-sheep-goose-honeypot-goose-ladder-goose
3-tuesday-goose-cat-kettle-sheep-kettle-goose-honeypot-cloud-sheep-cloud-sheep-honeypot-sheep-goose-lighthouse
3-wednesday-star-lighthouse-honeypot-owl-kettle-goose-cloud-honeypot-cloud-cat-cloud-star-honeypot-whale-honeypot
3-thursday-owl-honeypot-lighthouse-cat-goose-cat-honeypot-ladder-kettle-goose-sheep-honeypot-cloud-honeypot-cloud
3-friday-lighthouse-cat-ladder-cat-owl-honeypot-owl-cloud-sheep-kettle-sheep-kettle-cloud-honeypot-goose
4-monday-star-honeypot-star-owl-ladder-owl-honeypot-sheep-kettle-sheep-goose-sheep-ladder-sheep-ladder
4-tuesday-honeypot-lighthouse-owl-goose-owl-goose-ladder-goose-cloud-goose-cloud-cat-cloud-cat-honeypot
4-wednesday-cloud-lighthouse-cloud-star-cloud-goose-owl-goose-honeypot-cloud-honeypot-ladder-lighthouse-ladder-sheep
4-thursday-kettle-goose-owl-lighthouse-ladder-star-ladder-honeypot-cloud-honeypot-cloud-cat-cloud-star-ladder
4-friday-cat-lighthouse-honeypot-owl-honeypot-goose-cloud-kettle-cloud-lighthouse-cloud-ladder-cloud-ladder-cat
5-monday-star-whale-sheep-cat-sheep-honeypot-sheep-honeypot-goose-honeypot-lighthouse-ladder-owl-ladder-sheep
5-tuesday-cloud-goose-cloud-goose-sheep-kettle-sheep-ladder-lighthouse-cat-honeypot-cat-honeypot-cloud-goose
5-wednesday-honeypot-lighthouse-owl-goose-owl-cloud-sheep-cloud-honeypot-ladder-kettle-cat-owl-cat-ladder
5-thursday-goose-lighthouse-goose-honeypot-kettle-cloud-sheep-cloud-cat-ladder-cat-owl-cloud-owl-cloud
5-friday-lighthouse-cat-ladder-cat-owl-goose-owl-goose-sheep-kettle-cloud-honeypot-cloud-honeypot-owl
6-monday-honeypot-lighthouse-cloud-sheep-cloud-honeypot-goose-whale-star-ladder-star-ladder-star-ladder-goose
6-tuesday-cat-lighthouse-honeypot-cloud-honeypot-cat-star-cat-cloud-owl-whale-goose-whale-goose-whale
6-wednesday-cloud-ladder-lighthouse-star-goose-cloud-goose-sheep-kettle-owl-kettle-owl-cat-honeypot-cat
6-thursday-owl-kettle-sheep-cat-sheep-honeypot-cloud-lighthouse-ladder-lighthouse-ladder-cloud-ladder-honeypot-cat
6-friday-cloud-goose-lighthouse-owl-sheep-kettle-cat-honeypot-octopus-honeypot-ladder-cat-ladder-octopus-cloud
7-monday-honeypot-star-whale-star-owl-honeypot-goose-cat-goose-sheep-cloud-sheep-cloud-goose-star
7-tuesday-cat-whale-goose-cloud-lighthouse-cloud-star-goose-honeypot-goose-honeypot-goose-honeypot-kettle-honeypot
7-wednesday-honeypot-lighthouse-honeypot-ladder-kettle-owl-kettle-octopus-cloud-sheep-cloud-cat-lighthouse-cat-sheep
7-thursday-cat-lighthouse-goose-cloud-goose-honeypot-star-kettle-star-goose-honeypot-cloud-lighthouse-whale-ladder
7-friday-ladder-lighthouse-owl-goose-kettle-cloud-sheep-owl-cat-honeypot-cat-honeypot-owl-cloud-ladder
8-monday-cat-kettle-honeypot-cloud-honeypot-cloud-honeypot-lighthouse-cat-star-cloud-goose-owl-goose-ladder
8-tuesday-goose-whale-goose-ladder-lighthouse-owl-honeypot-owl-honeypot-sheep-goose-cloud-goose-cloud-ladder
8-wednesday-honeypot-lighthouse-cloud-sheep-cloud-honeypot-ladder-honeypot-owl-goose-owl-cat-honeypot-cat-ladder
8-thursday-goose-cloud-goose-cloud-star-lighthouse-star-cat-cloud-honeypot-goose-honeypot-ladder-lighthouse-ladder
8-friday-cat-ladder-lighthouse-owl-honeypot-owl-cloud-sheep-kettle-honeypot-goose-cat-goose-owl-cloud
9-monday-cat-octopus-goose-star-goose-sheep-goose-sheep-star-sheep-kettle-ladder-cloud-ladder-cloud
9-tuesday-ladder-lighthouse-ladder-sheep-ladder-star-ladder-star-cloud-honeypot-kettle-honeypot-goose-cloud-goose
9-wednesday-kettle-honeypot-owl-honeypot-sheep-star-lighthouse-star-cloud-sheep-cloud-sheep-whale-ladder-lighthouse
9-thursday-cloud-goose-cloud-cat-sheep-kettle-owl-ladder-lighthouse-goose-honeypot-owl-honeypot-owl-cat
9-friday-lighthouse-cloud-ladder-cloud-cat-sheep-kettle-owl-honeypot-cat-honeypot-goose-octopus-goose-octopus
10-monday-goose-whale-cloud-ladder-cloud-ladder-sheep-kettle-goose-honeypot-octopus-honeypot-cloud-ladder-star
10-tuesday-honeypot-lighthouse-owl-ladder-owl-cloud-goose-cloud-ladder-sheep-kettle-cat-owl-cat-goose
10-wednesday-cat-lighthouse-ladder-cloud-ladder-cloud-star-cloud-honeypot-owl-kettle-goose-cloud-honeypot-cloud
10-thursday-honeypot-cat-honeypot-cat-owl-lighthouse-owl-cloud-kettle-cloud-lighthouse-cloud-ladder-cloud-ladder
10-friday-honeypot-cloud-lighthouse-cloud-cat-kettle-cat-owl-cloud-owl-star-whale-ladder-lighthouse-honeypot
11-monday-cat-kettle-goose-owl-octopus-sheep-star-whale-honeypot-whale-lighthouse-ladder-lighthouse-ladder-star
11-tuesday-cloud-goose-cloud-goose-honeypot-goose-honeypot-ladder-octopus-owl-goose-honeypot-star-honeypot-star
11-wednesday-star-kettle-sheep-owl-sheep-honeypot-cloud-lighthouse-cloud-cat-honeypot-goose-lighthouse-whale-ladder
11-thursday-ladder-octopus-owl-sheep-kettle-cat-goose-cat-cloud-honeypot-cloud-honeypot-cloud-honeypot-cloud
11-friday-honeypot-lighthouse-owl-ladder-kettle-cat-sheep-cat-honeypot-goose-octopus-cloud-cat-cloud-cat
12-monday-honeypot-cloud-lighthouse-ladder-cat-honeypot-cat-star-kettle-sheep-honeypot-ladder-goose-ladder-goose
12-tuesday-star-lighthouse-honeypot-cat-honeypot-goose-owl-goose-sheep-goose-whale-ladder-honeypot-ladder-goose
12-wednesday-lighthouse-goose-cloud-octopus-honeypot-star-kettle-star-owl-whale-cloud-whale-goose-whale-goose
12-thursday-owl-ladder-lighthouse-cat-goose-octopus-cloud-honeypot-kettle-honeypot-sheep-cloud-sheep-octopus-cat
12-friday-owl-kettle-honeypot-star-lighthouse-goose-cloud-honeypot-cloud-cat-cloud-ladder-lighthouse-ladder-star
13-monday-star-ladder-lighthouse-cloud-goose-whale-goose-honeypot-star-ladder-sheep-goose-sheep-goose-ladder
13-tuesday-honeypot-lighthouse-cloud-sheep-cloud-owl-ladder-owl-star-goose-star-ladder-star-ladder-goose
13-wednesday-ladder-star-ladder-honeypot-owl-honeypot-star-cloud-kettle-cloud-honeypot-star-honeypot-star-cloud
13-thursday-lighthouse-cat-ladder-octopus-owl-sheep-kettle-cloud-honeypot-cat-honeypot-goose-cloud-ladder-octopus
13-friday-honeypot-lighthouse-cat-ladder-cat-owl-goose-kettle-cloud-sheep-cloud-honeypot-cloud-owl-cloud
14-monday-honeypot-whale-cloud-ladder-cloud-cat-goose-cat-honeypot-sheep-lighthouse-ladder-cloud-ladder-goose
14-tuesday-cloud-kettle-honeypot-cat-honeypot-cloud-honeypot-lighthouse-cat-star-cloud-goose-owl-goose-ladder
14-wednesday-ladder-lighthouse-star-honeypot-star-owl-goose-whale-honeypot-sheep-kettle-cloud-lighthouse-cloud-ladder
14-thursday-lighthouse-owl-ladder-owl-cloud-goose-kettle-goose-sheep-cloud-cat-honeypot-cat-honeypot-kettle
14-friday-honeypot-cloud-lighthouse-cloud-star-kettle-star-owl-cloud-goose-cat-honeypot-ladder-lighthouse-ladder
15-monday-sheep-lighthouse-cloud-ladder-cloud-ladder-honeypot-ladder-honeypot-ladder-octopus-cat-goose-cat-goose
15-tuesday-cloud-honeypot-octopus-honeypot-ladder-lighthouse-ladder-sheep-cloud-sheep-octopus-ladder-cat-ladder-cat
15-wednesday-star-lighthouse-honeypot-owl-kettle-goose-cloud-whale-cloud-cat-cloud-star-kettle-honeypot-sheep
15-thursday-cat-lighthouse-honeypot-star-whale-star-cloud-kettle-cloud-owl-cloud-goose-cloud-honeypot-cloud
15-friday-honeypot-lighthouse-owl-ladder-kettle-cat-goose-cat-honeypot-sheep-owl-cloud-cat-cloud-cat
16-monday-ladder-octopus-star-honeypot-whale-owl-goose-star-honeypot-star-honeypot-cloud-honeypot-owl-ladder
16-tuesday-goose-cat-lighthouse-sheep-star-sheep-honeypot-owl-goose-star-goose-whale-ladder-lighthouse-kettle
16-wednesday-star-lighthouse-ladder-owl-ladder-goose-cloud-kettle-cloud-cat-cloud-honeypot-ladder-honeypot-ladder
16-thursday-cat-goose-octopus-owl-sheep-kettle-cloud-ladder-lighthouse-ladder-honeypot-cat-honeypot-lighthouse-cloud
16-friday-goose-lighthouse-owl-sheep-kettle-cat-honeypot-owl-cloud-ladder-cloud-honeypot-cloud-cat-cloud
17-monday-star-kettle-star-owl-lighthouse-sheep-cloud-sheep-goose-cat-goose-honeypot-goose-honeypot-ladder
17-tuesday-honeypot-lighthouse-honeypot-ladder-honeypot-owl-honeypot-whale-cloud-sheep-cloud-cat-goose-cat-honeypot
17-wednesday-cloud-sheep-octopus-sheep-honeypot-cloud-owl-ladder-lighthouse-cat-goose-cat-honeypot-cloud-kettle
17-thursday-owl-lighthouse-goose-star-kettle-star-cloud-star-cloud-cat-cloud-honeypot-star-honeypot-sheep
17-friday-goose-lighthouse-owl-ladder-owl-cloud-sheep-kettle-cat-honeypot-cat-honeypot-cat-cloud-cat
18-monday-star-kettle-star-cloud-star-cloud-cat-cloud-honeypot-star-honeypot-ladder-honeypot-ladder-goose
18-tuesday-honeypot-cat-honeypot-goose-owl-kettle-ladder-honeypot-ladder-honeypot-cloud-goose-cloud-ladder-cloud
18-wednesday-cat-lighthouse-cat-owl-octopus-honeypot-cloud-honeypot-cloud-star-whale-sheep-lighthouse-sheep-ladder
18-thursday-lighthouse-goose-cloud-kettle-cloud-star-cloud-honeypot-cat-honeypot-star-owl-whale-ladder-lighthouse
18-friday-goose-lighthouse-owl-ladder-kettle-cat-honeypot-cat-honeypot-sheep-octopus-cloud-cat-cloud-cat
19-monday-star-kettle-goose-cat-lighthouse-star-kettle-octopus-sheep-owl-goose-honeypot-cloud-honeypot-cloud
19-tuesday-cat-ladder-octopus-ladder-honeypot-cat-honeypot-goose-ladder-cloud-sheep-cloud-goose-ladder-goose
19-wednesday-kettle-goose-cat-goose-cat-goose-cat-honeypot-owl-honeypot-ladder-cloud-ladder-cloud-star
19-thursday-owl-honeypot-owl-cloud-sheep-cloud-cat-ladder-lighthouse-honeypot-goose-cat-ladder-owl-kettle
19-friday-honeypot-lighthouse-honeypot-ladder-kettle-cloud-sheep-cloud-cat-goose-octopus-owl-octopus-cat-sheep
20-monday-cloud-lighthouse-ladder-cat-ladder-cat-star-kettle-goose-ladder-goose-cloud-goose-cloud-ladder
20-tuesday-cat-lighthouse-goose-cloud-goose-cat-owl-cat-cloud-star-kettle-honeypot-goose-honeypot-goose
20-wednesday-cat-honeypot-octopus-cloud-goose-cloud-honeypot-ladder-lighthouse-ladder-sheep-cat-sheep-octopus-ladder
20-thursday-goose-lighthouse-goose-ladder-goose-cloud-honeypot-cloud-owl-cloud-owl-honeypot-goose-whale-cloud
20-friday-owl-honeypot-owl-cat-ladder-lighthouse-cloud-sheep-kettle-sheep-goose-cat-honeypot-cat-cloud
21-monday-goose-cat-lighthouse-cat-star-goose-sheep-goose-sheep-ladder-cloud-ladder-honeypot-ladder-honeypot
21-tuesday-cloud-kettle-honeypot-owl-honeypot-ladder-cat-ladder-cat-ladder-cat-cloud-honeypot-cloud-ladder
21-wednesday-cloud-honeypot-cloud-owl-ladder-lighthouse-star-goose-star-honeypot-cloud-owl-cloud-sheep-kettle
21-thursday-honeypot-lighthouse-owl-ladder-owl-cloud-sheep-kettle-cat-goose-cat-honeypot-cat-cloud-cat
21-friday-ladder-lighthouse-owl-sheep-kettle-cloud-honeypot-octopus-cat-goose-cat-honeypot-cat-cloud-cat
22-monday-cloud-ladder-lighthouse-ladder-goose-cloud-goose-honeypot-whale-honeypot-sheep-kettle-star-cloud-star
22-tuesday-owl-kettle-honeypot-cat-honeypot-goose-star-lighthouse-star-honeypot-goose-ladder-cloud-ladder-cloud
22-wednesday-ladder-cat-octopus-goose-owl-lighthouse-honeypot-cloud-kettle-cloud-star-cloud-star-cloud-honeypot
22-thursday-goose-lighthouse-goose-honeypot-goose-cloud-sheep-kettle-cat-ladder-cat-honeypot-goose-cloud-goose
22-friday-lighthouse-owl-ladder-owl-cat-sheep-kettle-cloud-honeypot-cat-honeypot-goose-cloud-ladder-owl
23-monday-star-octopus-honeypot-owl-honeypot-ladder-cloud-ladder-cloud-ladder-lighthouse-sheep-honeypot-sheep-goose
23-tuesday-goose-lighthouse-goose-honeypot-goose-cloud-sheep-cloud-sheep-ladder-sheep-cat-sheep-cat-ladder
23-wednesday-honeypot-owl-honeypot-sheep-star-kettle-goose-cloud-sheep-star-cat-lighthouse-ladder-lighthouse-ladder
23-thursday-honeypot-cat-honeypot-sheep-star-lighthouse-goose-cloud-kettle-star-kettle-sheep-cloud-lighthouse-goose
23-friday-goose-lighthouse-cat-ladder-cat-cloud-sheep-kettle-goose-honeypot-cloud-honeypot-cloud-octopus-owl
24-monday-owl-lighthouse-honeypot-cloud-honeypot-sheep-cat-sheep-cat-sheep-cat-cloud-honeypot-cloud-ladder
24-tuesday-cat-honeypot-cat-cloud-sheep-cloud-owl-ladder-lighthouse-honeypot-goose-honeypot-ladder-honeypot-ladder
24-wednesday-goose-lighthouse-star-honeypot-whale-owl-ladder-owl-ladder-whale-kettle-cloud-sheep-cloud-goose
24-thursday-lighthouse-cat-ladder-cat-owl-sheep-kettle-cloud-honeypot-cloud-honeypot-cloud-owl-cloud-goose
24-friday-honeypot-cloud-honeypot-cloud-owl-lighthouse-owl-star-kettle-star-cat-cloud-ladder-lighthouse-ladder
25-monday-star-honeypot-octopus-owl-goose-star-honeypot-sheep-whale-goose-ladder-lighthouse-ladder-star-ladder
25-tuesday-ladder-octopus-cloud-sheep-cloud-owl-honeypot-whale-ladder-goose-lighthouse-cat-cloud-ladder-goose
25-wednesday-lighthouse-owl-honeypot-owl-honeypot-sheep-honeypot-cloud-ladder-cloud-cat-honeypot-cat-honeypot-goose
25-thursday-whale-goose-owl-lighthouse-sheep-cloud-sheep-honeypot-sheep-honeypot-sheep-cat-kettle-cat-star
25-friday-cloud-goose-cloud-owl-sheep-kettle-cat-ladder-lighthouse-ladder-honeypot-octopus-honeypot-octopus-cat
26-monday-cloud-kettle-honeypot-cat-whale-cloud-owl-honeypot-ladder-honeypot-ladder-goose-ladder-goose-ladder
26-tuesday-cloud-goose-lighthouse-goose-ladder-cloud-star-sheep-kettle-cat-honeypot-octopus-honeypot-cloud-cat
26-wednesday-honeypot-octopus-owl-ladder-lighthouse-honeypot-goose-kettle-cloud-sheep-honeypot-cat-honeypot-cat-honeypot
26-thursday-honeypot-lighthouse-owl-goose-octopus-cloud-sheep-cloud-cat-ladder-cat-honeypot-lighthouse-kettle-sheep
26-friday-cloud-sheep-kettle-owl-honeypot-owl-cat-ladder-lighthouse-honeypot-goose-cat-ladder-lighthouse-cloud
27-monday-cloud-octopus-cloud-cat-kettle-honeypot-owl-lighthouse-cat-star-honeypot-ladder-honeypot-ladder-goose
27-tuesday-star-lighthouse-ladder-cloud-kettle-cloud-owl-ladder-honeypot-ladder-honeypot-star-honeypot-whale-ladder
27-wednesday-star-honeypot-lighthouse-cloud-sheep-cloud-sheep-ladder-kettle-owl-kettle-owl-honeypot-owl-whale
27-thursday-ladder-owl-ladder-goose-ladder-kettle-honeypot-cloud-lighthouse-cloud-cat-cloud-cat-star-honeypot
27-friday-goose-lighthouse-goose-ladder-kettle-cloud-sheep-cloud-cat-honeypot-cat-owl-kettle-owl-honeypot
28-monday-cat-octopus-cat-star-cat-ladder-owl-ladder-honeypot-cloud-honeypot-cloud-honeypot-kettle-honeypot
28-tuesday-ladder-lighthouse-cat-goose-cat-cloud-sheep-kettle-ladder-honeypot-cloud-honeypot-cloud-ladder-sheep
28-wednesday-goose-owl-lighthouse-honeypot-star-kettle-star-cloud-whale-cloud-kettle-honeypot-sheep-cat-goose
28-thursday-honeypot-owl-kettle-goose-star-whale-star-whale-honeypot-whale-cloud-whale-cloud-cat-cloud
28-friday-goose-lighthouse-owl-honeypot-owl-cloud-ladder-kettle-cat-sheep-cloud-goose-cloud-cat-honeypot
29-monday-goose-cat-kettle-sheep-star-whale-ladder-owl-ladder-honeypot-cloud-sheep-cloud-kettle-goose
29-tuesday-goose-lighthouse-cloud-ladder-cloud-cat-honeypot-cat-ladder-cloud-ladder-cloud-ladder-cloud-goose
29-wednesday-cat-lighthouse-sheep-star-sheep-star-cloud-star-goose-sheep-kettle-honeypot-star-honeypot-cloud
29-thursday-lighthouse-honeypot-cat-kettle-sheep-owl-sheep-cat-cloud-honeypot-cloud-sheep-whale-ladder-lighthouse
29-friday-honeypot-cat-lighthouse-cat-lighthouse-honeypot-ladder-owl-ladder-goose-cloud-kettle-cloud-ladder-cloud
30-monday-star-lighthouse-honeypot-cloud-honeypot-cloud-cat-whale-goose-honeypot-kettle-ladder-owl-ladder-sheep
30-tuesday-sheep-octopus-owl-honeypot-lighthouse-honeypot-ladder-whale-cat-goose-honeypot-cloud-honeypot-cloud-ladder
30-wednesday-goose-cloud-kettle-honeypot-cat-goose-cloud-owl-honeypot-cat-goose-lighthouse-ladder-lighthouse-ladder
30-thursday-goose-octopus-cat-sheep-kettle-cloud-honeypot-lighthouse-honeypot-ladder-cat-ladder-octopus-cloud-goose
30-friday-lighthouse-owl-goose-kettle-cloud-sheep-owl-cat-honeypot-cat-goose-ladder-cloud-honeypot-owl
31-monday-lighthouse-honeypot-owl-kettle-goose-star-honeypot-star-kettle-goose-sheep-cat-sheep-owl-goose
31-tuesday-owl-lighthouse-ladder-cat-ladder-cat-cloud-kettle-cloud-ladder-cloud-honeypot-star-honeypot-goose
31-wednesday-whale-goose-star-goose-sheep-goose-sheep-honeypot-cloud-honeypot-cloud-honeypot-kettle-honeypot-cat
31-thursday-sheep-cat-kettle-cat-owl-lighthouse-honeypot-cloud-sheep-cloud-star-honeypot-ladder-lighthouse-ladder
31-friday-star-lighthouse-goose-cloud-kettle-cloud-owl-cloud-honeypot-cloud-whale-star-whale-honeypot-whale
32-monday-goose-lighthouse-goose-honeypot-whale-honeypot-ladder-octopus-cloud-sheep-cloud-cat-cloud-cat-ladder
32-tuesday-cloud-ladder-whale-cat-goose-cloud-ladder-sheep-kettle-owl-honeypot-owl-honeypot-whale-lighthouse
32-wednesday-ladder-lighthouse-cat-honeypot-cat-owl-sheep-owl-honeypot-goose-honeypot-cloud-honeypot-cloud-ladder
32-thursday-star-lighthouse-honeypot-cat-honeypot-goose-honeypot-whale-sheep-cloud-kettle-star-kettle-sheep-cloud
32-friday-lighthouse-owl-honeypot-kettle-honeypot-goose-octopus-cloud-sheep-cloud-cat-ladder-cat-ladder-cloud
33-monday-ladder-lighthouse-star-honeypot-star-cloud-goose-cloud-goose-sheep-goose-ladder-goose-ladder-goose
33-tuesday-kettle-goose-star-octopus-honeypot-owl-whale-star-cloud-goose-cloud-cat-cloud-owl-goose
33-wednesday-cat-kettle-ladder-owl-ladder-honeypot-ladder-lighthouse-owl-cloud-octopus-cloud-star-cloud-star
33-thursday-goose-star-kettle-honeypot-cat-lighthouse-star-cloud-star-cloud-owl-cloud-owl-cloud-honeypot
33-friday-lighthouse-cat-ladder-cat-owl-sheep-kettle-cloud-honeypot-cloud-honeypot-cloud-octopus-cloud-goose
34-monday-honeypot-lighthouse-honeypot-ladder-honeypot-owl-goose-owl-star-sheep-kettle-cat-honeypot-cat-ladder
34-tuesday-cloud-lighthouse-cloud-owl-cloud-ladder-cat-ladder-cat-star-octopus-goose-cloud-kettle-cloud
34-wednesday-owl-lighthouse-ladder-cloud-ladder-cloud-star-cloud-goose-cloud-kettle-honeypot-cat-honeypot-star
34-thursday-goose-cat-lighthouse-honeypot-owl-kettle-ladder-cloud-ladder-cloud-lighthouse-cloud-owl-cloud-honeypot
34-friday-owl-honeypot-lighthouse-cat-ladder-cat-star-lighthouse-kettle-cloud-sheep-octopus-honeypot-goose-cloud
35-monday-honeypot-lighthouse-star-goose-star-goose-ladder-octopus-ladder-sheep-whale-sheep-star-ladder-honeypot
35-tuesday-cat-lighthouse-honeypot-cloud-honeypot-goose-honeypot-kettle-cat-star-whale-honeypot-owl-goose-star
35-wednesday-sheep-star-lighthouse-honeypot-owl-whale-goose-cat-sheep-star-cloud-honeypot-cloud-sheep-goose
35-thursday-honeypot-cat-whale-goose-owl-goose-owl-cloud-lighthouse-cloud-star-cloud-star-cloud-honeypot
35-friday-honeypot-lighthouse-cat-goose-cat-cloud-ladder-cloud-goose-sheep-kettle-honeypot-cloud-octopus-owl
36-monday-cloud-ladder-cloud-star-sheep-star-ladder-honeypot-whale-honeypot-goose-ladder-goose-ladder-goose
36-tuesday-star-lighthouse-sheep-owl-octopus-goose-cat-goose-honeypot-cloud-sheep-cloud-goose-honeypot-star
36-wednesday-cloud-lighthouse-goose-star-goose-cloud-owl-whale-star-goose-kettle-honeypot-cat-honeypot-goose
36-thursday-goose-lighthouse-goose-honeypot-kettle-cloud-sheep-cloud-honeypot-ladder-octopus-cat-kettle-cat-owl
36-friday-honeypot-lighthouse-owl-ladder-kettle-honeypot-goose-octopus-cloud-sheep-cloud-cat-cloud-cat-sheep
37-monday-cloud-honeypot-octopus-star-ladder-lighthouse-ladder-goose-cloud-goose-sheep-whale-sheep-cloud-ladder
37-tuesday-star-lighthouse-sheep-cat-sheep-star-owl-star-ladder-star-ladder-honeypot-cloud-honeypot-cloud
37-wednesday-owl-lighthouse-goose-star-goose-sheep-cloud-sheep-cloud-cat-octopus-owl-octopus-whale-honeypot
37-thursday-lighthouse-goose-cat-kettle-honeypot-lighthouse-honeypot-ladder-cloud-ladder-cloud-honeypot-cloud-honeypot-owl
37-friday-goose-lighthouse-cat-ladder-cat-owl-sheep-kettle-cloud-honeypot-cloud-honeypot-cloud-owl-cloud
38-monday-honeypot-cat-kettle-sheep-cloud-lighthouse-cat-owl-honeypot-ladder-star-ladder-goose-ladder-goose
38-tuesday-star-lighthouse-honeypot-cloud-honeypot-cloud-honeypot-cloud-star-owl-whale-goose-whale-kettle-whale
38-wednesday-honeypot-lighthouse-cloud-goose-cloud-cat-ladder-cat-honeypot-sheep-kettle-owl-cloud-octopus-cloud
38-thursday-ladder-lighthouse-owl-honeypot-owl-cloud-sheep-kettle-cat-goose-cat-honeypot-cat-cloud-ladder
38-friday-cloud-goose-cloud-owl-sheep-kettle-cat-honeypot-lighthouse-sheep-ladder-octopus-honeypot-cloud-cat
39-monday-honeypot-cloud-lighthouse-cloud-star-honeypot-star-owl-whale-ladder-honeypot-kettle-goose-cat-ladder
39-tuesday-cat-kettle-honeypot-star-lighthouse-sheep-owl-whale-star-cloud-sheep-goose-sheep-honeypot-sheep
39-wednesday-star-lighthouse-honeypot-owl-honeypot-star-cloud-whale-goose-honeypot-goose-cloud-cat-cloud-ladder
39-thursday-ladder-lighthouse-owl-goose-owl-star-sheep-kettle-cloud-honeypot-cloud-cat-kettle-cat-honeypot
39-friday-honeypot-lighthouse-owl-ladder-owl-cat-goose-kettle-honeypot-sheep-cat-cloud-owl-cloud-ladder
40-monday-cloud-ladder-lighthouse-owl-honeypot-owl-star-goose-star-honeypot-sheep-kettle-ladder-star-ladder
40-tuesday-cloud-lighthouse-goose-star-goose-cloud-owl-whale-honeypot-goose-honeypot-goose-honeypot-kettle-honeypot
40-wednesday-ladder-lighthouse-ladder-sheep-ladder-cloud-honeypot-cloud-honeypot-ladder-honeypot-cat-honeypot-cat-owl
40-thursday-honeypot-lighthouse-honeypot-ladder-honeypot-owl-sheep-owl-cloud-honeypot-cloud-cat-owl-cat-ladder
40-friday-owl-kettle-honeypot-star-lighthouse-owl-cloud-honeypot-cloud-cat-cloud-ladder-lighthouse-ladder-star
