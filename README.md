# Gaps in Ambulance Cover
A live map of the neighborhoods that are beyond quick reach of a free ambulance crew.
