// What a vehicle's sensor sees.

// A plate is long or short. It's hidden if the vehicle passed it but couldn't tell which.
pub type Mark = short | long | hidden
