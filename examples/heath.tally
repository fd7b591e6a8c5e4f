# Heath survey, 14 June
layers: ground, shrub, canopy

transect North ridge: 6 points
1 ground: Festuca ovina, Thymus praecox
1 shrub: Calluna vulgaris
2 ground: Festuca ovina, Calluna vulgaris
2 shrub: Calluna vulgaris
3 empty
# Point 4 was under water.
4 skipped
5 ground: Festuca ovina, Thymus praecox
6 ground: Festuca ovina
