# Sashes Out for Repair

An HTTP service that books a historic house's windows into a joiner's workshop.
