‘#êwð8!bÚ¶®:WÖž¹xtÝéP^5G¸_Zÿh