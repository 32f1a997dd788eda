// Divides scarce fresh water through a network of canals by priority of use.
