# impact
Works out which actions a batch of changes requires, such as a refresh, a restart or a rebuild.
