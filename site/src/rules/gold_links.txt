monday-ladder-lighthouse-cloud-sheep-cloud-star-honeypot-whale-honeypot-goose-honeypot-goose-cloud-kettle-owl
tuesday-cat-kettle-goose-owl-octopus-cat-cloud-lighthouse-honeypot-star-whale-ladder-kettle-honeypot-cloud
wednesday-star-goose-whale-owl-honeypot-lighthouse-cloud-sheep-octopus-cat-ladder-cloud-goose-whale-kettle
thursday-owl-honeypot-octopus-cloud-sheep-kettle-cat-goose-cloud-sheep-ladder-cat-honeypot-octopus-lighthouse
friday-ladder-lighthouse-owl-honeypot-kettle-cloud-sheep-octopus-cat-goose-cat-honeypot-lighthouse-cloud-star
