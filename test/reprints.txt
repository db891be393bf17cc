easy 0 52ea2a37990f day 12 by Nutmeg, then Mermaid
easy 1 7894e8aaac85 day 10 by Nutmeg, then Otter
easy 2 d6906c07014a day 15 by Rambler, then Swift, then Osprey
easy 3 fdce93706a86 day 12 by Marigold, then Petrel
easy 4 613f077a9c85 day 11 by Mermaid, then Nightjar, then Kittiwake
easy 5 1584a955c010 day 11 by Kingfisher, then Lark, then Rosalind
easy 6 225f8bc5f003 day 9 by Mermaid, then Pelican
easy 7 5c05fcf08cf9 day 11 by Kittiwake, then Lantern
easy 8 b9ba9cd10829 day 9 by Lucy, then Orion
easy 9 c24390d65aa4 day 15 by Rosalind, then Seahorse, then Kingfisher
easy 10 489948f5bf0e day 15 by Swift, then Wanderer
easy 11 d7ecab6500d6 day 17 by Walrus, then Kittiwake, then Osprey
easy 255 9d7d7a415616 day 11 by Kittiwake, then Raven, then Otter
easy 4096 5dca487796c6 day 11 by Starling, then Wren, then Tempest
easy 65536 69eb9d21c134 day 12 by Raven, then Nightjar, then Pelican
easy 271828 016c5f5a8892 day 17 by Walrus, then Kestrel, then Lark
easy 583901 bac02917e1cd day 9 by Swift, then Nightjar
easy 999999 831f9bbda7dc day 18 by Lantern, then Nightjar, then Marigold
easy 4294967296 a1e3f8f5ddeb day 14 by Kittiwake, then Tempest
easy 9223372036854775807 ff33e8f99b5c day 13 by Lucy, then Orion, then Thistle
medium 0 b56a8bb748fe day 16 by Nautilus, then Wanderer, then Lark
medium 1 2676674290b2 day 18 by Kestrel, then Starling, then Pelican
medium 2 6eea57dd09cb day 16 by Marigold, then Kittiwake, then Starling
medium 3 bb01e659109f day 16 by Petrel, then Osprey, then Lark
medium 4 460e5e4b1e03 day 19 by Lucy, then Walrus, then Otter
medium 5 1e01c5e9edb1 day 23 by Tern, then Orion, then Lantern
medium 6 f0c62b7c7f04 day 12 by Petrel, then Kingfisher, then Walrus
medium 7 6917cb4e710d day 15 by Walrus, then Pearl, then Osprey
medium 8 31a7dc34b857 day 13 by Wanderer, then Swift, then Raven
medium 9 0d297a1c540d day 17 by Wanderer, then Lucy, then Pearl
medium 10 7924a6342c8e day 16 by Nautilus, then Kestrel, then Wren
medium 11 53cecdcdf64d day 21 by Thistle, then Nutmeg, then Rosalind
medium 255 c26cdd47f185 day 16 by Raven, then Nautilus, then Walrus
medium 4096 945e7bb54bfc day 21 by Seahorse, then Pearl, then Lark
medium 65536 0d4cc829ea52 day 18 by Lantern, then Rambler, then Wren
medium 271828 c848a12b271e day 18 by Lark, then Nutmeg, then Kestrel
medium 583901 47fe08b1a616 day 21 by Seahorse, then Nautilus, then Pearl
medium 999999 7a1d9a6d7dc1 day 17 by Walrus, then Tern, then Pelican
medium 4294967296 f3b6f1053482 day 16 by Kittiwake, then Petrel, then Tern
medium 9223372036854775807 6ba8e7ae554a day 19 by Pearl, then Tern, then Nutmeg
hard 0 87f58f889f53 day 28 by Osprey, then Nightjar, then Rosalind, then Mermaid
hard 1 6027772cbe32 day 24 by Wren, then Kittiwake, then Nightjar, then Swift
hard 2 ce2a887a58f3 day 25 by Pelican, then Wanderer, then Tempest, then Mermaid
hard 3 feec60170f50 day 15 by Walrus, then Lucy, then Swift, then Rambler
hard 4 e5576b6662c2 day 22 by Otter, then Nightjar, then Rosalind, then Pelican
hard 5 b9c88d5f3b4c day 22 by Petrel, then Lantern, then Raven, then Orion
hard 6 8a6bb28a2d46 day 21 by Starling, then Nutmeg, then Tern, then Walrus
hard 7 1e85f54a63c8 day 26 by Mermaid, then Swift, then Raven, then Wanderer
hard 8 7a2a23506f73 day 27 by Lucy, then Kestrel, then Magpie, then Nautilus
hard 9 0d51699a5e1e day 28 by Pelican, then Osprey, then Nutmeg, then Kittiwake
hard 10 daf38357568e day 21 by Rambler, then Kestrel, then Pelican, then Walrus
hard 11 a5d64ea51783 day 27 by Magpie, then Tern, then Lark, then Nutmeg
hard 255 43f64947d860 day 27 by Nautilus, then Seahorse, then Lantern, then Rambler
hard 4096 3e41da5acfab day 26 by Nightjar, then Lark, then Pearl, then Wanderer
hard 65536 708396c6512e day 28 by Otter, then Nutmeg, then Petrel, then Lucy
hard 271828 6b5e4230ee5f day 23 by Lantern, then Rambler, then Osprey, then Pearl
hard 583901 f973648ff91c day 22 by Pearl, then Nightjar, then Kittiwake, then Rosalind
hard 999999 48d0f5d39c19 day 18 by Seahorse, then Nutmeg, then Otter, then Rosalind
hard 4294967296 986f522ed154 day 24 by Mermaid, then Rosalind, then Tempest, then Orion
hard 9223372036854775807 8a64a05b2bb2 day 23 by Thistle, then Seahorse, then Otter, then Wren
medium 205 93b53621b40c day 17 by Rosalind, then Wanderer, then Tempest
medium 599 6d14df60b094 day 16 by Kittiwake, then Seahorse, then Rosalind
hard 187 834c307bf7c0 day 19 by Tempest, then Wren, then Swift, then Mermaid
hard 1290 6342720b17c1 day 24 by Otter, then Thistle, then Kingfisher, then Walrus
