// Builds a tree of cascaded interrupt controllers from register snapshots, and works out where each
// source's interrupt goes.

pub module

must be proved
