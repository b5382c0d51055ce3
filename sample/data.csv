town,product,price
Ely,sofa,£499
Bath,armchair,£249
Leeds,dining chair,2 for £150
Wolverhampton,corner sofa bed,"£1,299"
Newcastle upon Tyne,bookcase,£89.99
Ashby-de-la-Zouch,extending dining table,£649
Royal Tunbridge Wells,memory foam mattress,from £329
St Ives,café table,£119
