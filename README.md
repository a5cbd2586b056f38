# apart
Disjoint sets that also record which keys must differ and which labels each group may take.
