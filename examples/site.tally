layers: ground, shrub

transect North: 4 points
1 ground: Festuca ovina, Calluna vulgaris
1 shrub: Calluna vulgaris
2 ground: Festuca ovina
3 shrub: Calluna vulgaris
4 empty

transect Bog: 1 point
1 skipped

transect South: 3 points
1 ground: Festuca ovina, Thymus praecox
2 ground: Festuca ovina, Thymus praecox
3 skipped
