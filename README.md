# The Flyer and the Plane

An HTTP service that releases an Arctic store's weekly offers only when stock should cover them, and
redrafts the flyer when a freight flight slips.
