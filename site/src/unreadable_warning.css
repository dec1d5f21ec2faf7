.alert { display: flex; flex-wrap: wrap; align-items: center; justify-content: space-between; gap: 8px 18px }
