{
  "headlines": [
    "{town}, your new {product} is here",
    "New in {town}: the {product}",
    "Winter sale now on"
  ],
  "bodies": [
    "Take the {product} home for just {price}, with free delivery anywhere in {town}.",
    "The {product}, just {price} with free delivery."
  ],
  "small_print": "Offer ends 28 February. {price} at our {town} store only, while stocks last."
}
