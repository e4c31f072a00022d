# A Century of Lightning

Manage a forest where every fire you put out leaves more fuel for the next one.
