name,size,last_year
Breeze Cottages,5,1110
Breeze Guesthouse,4,920
Breeze Hotel,34,5037
Breeze Inn,13,2591
Breeze Lodge,13,2756
Breeze Resort,261,72092
Coral Cottages,8,931
Coral Guesthouse,3,404
Coral Inn,12,2411
Coral Lodge,9,1014
Coral Resort,803,205300
Dune Cottages,7,1434
Dune Guesthouse,4,816
Dune Hotel,63,8269
Dune Inn,15,2373
Dune Lodge,9,2251
Dune Resort,888,277183
Harbor Cottages,4,550
Harbor Guesthouse,3,410
Harbor Inn,19,4931
Harbor Lodge,10,2392
Heron Cottages,4,751
Heron Guesthouse,5,759
Heron Inn,26,3238
Heron Lodge,8,1761
Lagoon Cottages,5,1235
Lagoon Guesthouse,3,564
Lagoon Hotel,84,19711
Lagoon Inn,24,3694
Lagoon Lodge,5,1221
Mango Cottages,7,1264
Mango Guesthouse,4,568
Mango Hotel,92,10628
Mango Inn,14,2430
Mango Lodge,8,1266
Palm Cottages,7,975
Palm Guesthouse,3,702
Palm Hotel,61,11519
Palm Inn,9,1155
Palm Lodge,6,1357
Palm Resort,315,82458
Pelican Cottages,4,527
Pelican Guesthouse,2,468
Pelican Hotel,93,12848
Pelican Inn,9,1064
Pelican Lodge,5,770
Reef Cottages,5,670
Reef Guesthouse,4,843
Reef Hotel,59,10181
Reef Inn,25,4590
Reef Lodge,4,654
Sunset Cottages,4,595
Sunset Guesthouse,4,606
Sunset Inn,19,4323
Sunset Lodge,7,1708
Tamarind Cottages,2,358
Tamarind Guesthouse,4,492
Tamarind Hotel,83,14651
Tamarind Inn,14,1778
Tamarind Lodge,8,1430
