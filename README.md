# cascade
Builds a tree of cascaded interrupt controllers from register snapshots, and works out each
source's path and effective vector.
