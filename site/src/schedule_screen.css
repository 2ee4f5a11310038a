.columns { --column-width: 20rem }
